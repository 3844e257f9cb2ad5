# Reviews

## 2027-01-08, of 72b8a32
One bug, in speed, and three gaps for the owner to decide.

**Tried, and found right**
- The 15 given cases.
- About 48,000 random lines against the exact distribution, worked out separately. They had up to
  three products, 16 pallets and 20 machines a station, equal steps at each station, rework, scrap,
  delays and all three options in any order. Every mix, output, lead time, use, queue and refusal
  agreed.
- About 125,000 lines with uneven steps and numbers of up to 30 digits. None crashed, printed a use
  over 100%, or had pallets that didn't add up. Five million pallets on 20 machines take 1.5 s.
- Odd counts, times, shares and names, CR LF and a byte-order mark. The example cut short at every
  byte, given twice, and read through a link and a pipe. A report as input, and a full disk.

### Bug: one large set count makes a plan take minutes and gigabytes
```sh
{ echo 'pallets 60'
  for s in load mill drill wash gauge; do echo "station $s"; done
  printf 'product housing 10/h\nload 1m\nmill 3m\ngauge 1m\n'
  for p in a b c d e f g; do printf 'product %s 3/h\nload 1m\ndrill 2m\nwash 2m\n' $p; done
} > eight.txt
pallets eight.txt --pallets housing=38
```
**Right:** 45 pallets, with one for each of the other seven products, in a moment. Only seven
pallets are left to choose. The same line takes under 0.01 s with no option, and the same mix comes
at once if every product is named. This is the ticket's own use, and README.md warns only of a slow
refusal.

**Seen:** the right plan, after 95 s and 11 GB. `housing=30` takes 37 s and 3.3 GB, and `housing=35`
71 s and 7.3 GB, so a smaller computer would run out of memory.

### For the owner to decide
README.md or NOTES.md names each of these, but they can hurt more than it suggests.

**1. Should a rare rework cost a product its plan?** NOTES.md says that every product that visits an
overfull station loses the same share of its output. That can refuse targets that the line meets,
and a refusal carries no caution.
```
pallets 60
station mill
station wash
station lathe
product slow 1/h
  mill 5m
product quick 20/h
  mill 30s
  wash 1m
product shaft 50/h
  lathe 1m -> 0.01% fix, done
  fix at mill 1m
```
- `--pallets slow=1 --pallets quick=20 --pallets shaft=1` is refused, with shaft at "85.5% of
  target", or 42.75 an hour. Shaft has the lathe to itself, and one part in 10,000 goes to the mill.
  A simulation makes 59.9 an hour, and meets the other targets too. With `0%`, the program says 60.
- `--pallets quick=20` alone gets 23 pallets, where those 22 would do.
- It happens without `--pallets` too. With targets of 55/h for quick and 59/h for shaft, the 60
  pallets are called too few. In simulation, a mix of 4, 48 and 1 meets every target.

**2. Should a count that's too low be refused sooner?** In eight.txt, make housing's target 12/h.
With no option, it gets two pallets in 0.01 s. `--pallets housing=1` is refused after 173 s and
15 GB. With `pallets 20`, the same closest mix takes 0.2 s. README.md gives only four products'
time, 5 s for 300 pallets.

**3. Should other products get extra pallets to lift a named one?** The ticket gives them "the
fewest pallets in total that meet their targets". NOTES.md allows more "in rare cases", and the
report doesn't say when it has happened.
```
pallets 100
station a
station b
product p 58/h
  a 1m
product q 1/h
  a 1m
  b 1m
product r 1/h
  b 1m
```
With `--pallets p=1`, one pallet each makes 15 and 45 times the targets of q and r, and leaves p
short. The program says "Circulate 29 pallets", with 27 for r, which only serve to keep q's pallet
out of p's way. This goes with the open question in NOTES.md: whether to show a plan in which a named
product misses its target.

## 2027-01-08, of 61f4a1a
A second look at the same code, where the first didn't go. One bug, and one gap for the owner to
decide. The findings above still stand.

**Tried, and found right**
- 40,000 random files with tangled routes, against exact fractions worked out separately. They had
  loops, 0% branches, traps, scrap, tied loads and both what-ifs. Every rejection, overload, visit
  rate, bottleneck, gain, caution and what-if's first line agreed. Each last line matched a plain run.
- Long routes. 300 steps, each with scrap and rework, take 0.4 s, or 5 s with 15-digit shares. 30
  steps that all lead to each other take 0.2 s. A chain of 249 branches of 1% doesn't crash.
- Options that are misspelt, joined, empty or not UTF-8. A folder as the file, closed input and
  output, and a refusal that has to name 300 stations.

### Bug: a long step on one of two machines holds up the other one too
```
pallets 200
station mill x2
station wash
product frame 0.2/h
  mill 4h
product pin 35/h
  mill 1m
  wash 1m
```
**Right:** 3 pallets, one for frame and two for pin. Frame's one pallet can hold only one mill, so
pin always has the other. The program itself says that two pallets make 40 pins an hour on one mill,
if frame is left out. A simulation of the whole line, by the rules in NOTES.md, makes 40.0 pins and
0.25 frames an hour with that mix.

**Seen:**
- "Circulate 36 pallets", with 35 for pin. That's twelve times the work in progress.
- That report puts 34.66 pallets at the mill and 1.34 at the wash, with 35.23 pins an hour. The same
  mix in simulation has 15 and 21, and makes 59.
- With `pallets 30`, the targets are refused, with no caution.
- `--pallets frame=1 --pallets pin=2` is refused, with pin at "10.5% of target", or 3.7 an hour. Yet
  with a target of 25/h, the program says that a single pallet makes 30.
- With frame at `20m` and `2.5/h`, it asks for 6 pallets, where the same 3 do.

The plan has the caution, and README.md says that fewer pallets might do where steps are uneven. I
count it as a bug all the same: the output is a tenth of what a mill that frame can't touch would
make, and the advice is to add pallets that only queue, which the program is meant to prevent.

### For the owner to decide
**4. Is it acceptable that uneven steps can multiply the pallets, even on single machines?** README.md
measures the error in output, but not in pallets, which is the answer that a supervisor acts on.
```
pallets 200
station mill
station gauge
product housing 1.2/h
  mill 20m
  gauge 5m
product pin 188/h
  gauge 15s
```
- The program says "Circulate 28 pallets", with 27 for pin. One each will do: housing then takes the
  gauge for 5 minutes in about 25, and pin has the rest. A simulation makes 2.38 and 192 an hour.
- Naming those counts is refused, with pin at "25.5% of target". So is the file with `pallets 20`.
  Neither refusal has a caution.
- It isn't rare. I simulated 2,400 random lines of two products, with two to four stations, steps of
  15 seconds to 20 minutes, and a peak load of 70% to 95%. Half had only single machines. On 259, the
  program asked for at least 1.5 times the pallets of a mix that met every target in simulation, and
  on 144 for at least twice as many. The rate was about the same in both halves.
- The caution's advice, to "leave a margin in the targets", adds still more pallets here. It does fit
  the 138 plans that missed a target by more than 5%, all of which had it.
