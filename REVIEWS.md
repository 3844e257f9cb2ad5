# Reviews

## 2027-01-08, of 72b8a32
One bug, in speed, and three gaps for the owner to decide.

**Tried, and found right**
- The 15 given cases.
- About 48,000 random lines against the exact distribution, worked out separately. They had up to
  three products, 16 pallets and 20 machines a station, equal steps at each station, rework, scrap,
  delays and all three options in any order. Every mix, output, lead time, use, queue and refusal
  agreed.
- About 125,000 lines with uneven steps and numbers of up to 30 digits. None crashed, printed a use
  over 100%, or had pallets that didn't add up. Five million pallets on 20 machines take 1.5 s.
- Odd counts, times, shares and names, CR LF and a byte-order mark. The example cut short at every
  byte, given twice, and read through a link and a pipe. A report as input, and a full disk.

### Bug: one large set count makes a plan take minutes and gigabytes
```sh
{ echo 'pallets 60'
  for s in load mill drill wash gauge; do echo "station $s"; done
  printf 'product housing 10/h\nload 1m\nmill 3m\ngauge 1m\n'
  for p in a b c d e f g; do printf 'product %s 3/h\nload 1m\ndrill 2m\nwash 2m\n' $p; done
} > eight.txt
pallets eight.txt --pallets housing=38
```
**Right:** 45 pallets, with one for each of the other seven products, in a moment. Only seven
pallets are left to choose. The same line takes under 0.01 s with no option, and the same mix comes
at once if every product is named. This is the ticket's own use, and README.md warns only of a slow
refusal.

**Seen:** the right plan, after 95 s and 11 GB. `housing=30` takes 37 s and 3.3 GB, and `housing=35`
71 s and 7.3 GB, so a smaller computer would run out of memory.

### For the owner to decide
README.md or NOTES.md names each of these, but they can hurt more than it suggests.

**1. Should a rare rework cost a product its plan?** NOTES.md says that every product that visits an
overfull station loses the same share of its output. That can refuse targets that the line meets,
and a refusal carries no caution.
```
pallets 60
station mill
station wash
station lathe
product slow 1/h
  mill 5m
product quick 20/h
  mill 30s
  wash 1m
product shaft 50/h
  lathe 1m -> 0.01% fix, done
  fix at mill 1m
```
- `--pallets slow=1 --pallets quick=20 --pallets shaft=1` is refused, with shaft at "85.5% of
  target", or 42.75 an hour. Shaft has the lathe to itself, and one part in 10,000 goes to the mill.
  A simulation makes 59.9 an hour, and meets the other targets too. With `0%`, the program says 60.
- `--pallets quick=20` alone gets 23 pallets, where those 22 would do.
- It happens without `--pallets` too. With targets of 55/h for quick and 59/h for shaft, the 60
  pallets are called too few. In simulation, a mix of 4, 48 and 1 meets every target.

**2. Should a count that's too low be refused sooner?** In eight.txt, make housing's target 12/h.
With no option, it gets two pallets in 0.01 s. `--pallets housing=1` is refused after 173 s and
15 GB. With `pallets 20`, the same closest mix takes 0.2 s. README.md gives only four products'
time, 5 s for 300 pallets.

**3. Should other products get extra pallets to lift a named one?** The ticket gives them "the
fewest pallets in total that meet their targets". NOTES.md allows more "in rare cases", and the
report doesn't say when it has happened.
```
pallets 100
station a
station b
product p 58/h
  a 1m
product q 1/h
  a 1m
  b 1m
product r 1/h
  b 1m
```
With `--pallets p=1`, one pallet each makes 15 and 45 times the targets of q and r, and leaves p
short. The program says "Circulate 29 pallets", with 27 for r, which only serve to keep q's pallet
out of p's way. This goes with the open question in NOTES.md: whether to show a plan in which a named
product misses its target.
