# Factory Pallet Count

`pallets` finds how many pallets each product should have circulating to meet its hourly target
with the least work in progress. It solves each route's visit rates, and then applies mean value
analysis to every mix of pallets, adding one at a time until a mix meets all of the targets.

    stet build -o tmp/pallets
    tmp/pallets examples/gearbox.txt
    tmp/pallets examples/gearbox.txt --speed-up mill=50%
    tmp/pallets examples/gearbox.txt --machines mill=2
    tmp/pallets examples/gearbox.txt --pallets housing=6

`--speed-up` says where the bottleneck moves, and plans for the faster line. 50% faster means half
as much work again in the same time. It speeds up all of a station's machines. `--machines` plans
for a count from 1 to 20 in place of the file's, to show what another machine buys, or what happens
while one is down. Repeat either for several stations, or combine them. After the plan, the last
line says how many pallets the file's own line needs, which can take much longer to find. A FILE of
`-` is standard input.

`--pallets` gives a product exactly that many pallets, a whole number of at least 1. They count in
the mix's total, and the other products get the fewest that will do beside them. Repeat it for
several products, or name them all to see what today's counts cost in lead time. A product that you
name still has to meet its target, or the counts are refused, even if you name them all. A pallet
for one product can raise another's output, so the others may get more than their own targets need,
just to lift one that you named. With `--speed-up` or `--machines`, your counts apply to the changed
line, and the last line is about the file's own, without them.

The exit code is 0 for a plan, 1 if the targets can't be met, 2 for a mistake in the file or the
options (including a route that can never finish), and 3 if the output couldn't be written. A closed
pipe gives 141.

## The factory file
```
# A cell that machines housings and shafts for gearboxes.
pallets 40

station load
station mill
station lathe
station gauge
station bench
delay conveyor

product housing 10/h
  load      1m
  conveyor  2m
  mill      3m
  gauge     90s  -> 12% rework, 2% scrap, done
  rework at bench 6m -> mill

product shaft 12/h
  load      45s
  conveyor  2m
  lathe     3m
  keyway at mill 90s
  gauge     1m   -> 5% lathe, done
```

| Line | Meaning |
|-|-|
| `pallets COUNT` | The pallets available to all of the products together. |
| `station NAME` | One machine, which takes pallets in order of arrival. List it before it's used. |
| `station NAME x4` | Four like machines, or any count from 1 to 20. They share one queue, and a step takes its whole time on the first that's free. |
| `delay NAME` | A place with no queue, such as a conveyor or a cooling rack. |
| `product NAME RATE/h` | A product and its target in good parts. Its steps follow, and parts start at the first. |
| `STATION TIME` | A step, named after its station. A time is written as `45s`, `2.5m` or `1h`. |
| `NAME at STATION TIME` | A step with a name of its own. |
| `… -> 12% rework, done` | Where parts go next: a step, `done` or `scrap`. The shares add up to 100%, and one may be left out to take the rest. |

Without `->`, a part goes to the next line's step, or is done after the last. When it's done or
scrapped, its pallet starts again with a new part. Names are single words, and `#` starts a comment.

## The report
```
Circulate 7 pallets, of the 40 available.

Product  Pallets  Target/h  Output/h   Yield  Lead time  With no queues
housing        3     10.00     10.70   97.7%   16.4 min         8.9 min
shaft          4     12.00     12.04  100.0%   19.9 min         8.5 min

Station   Load at targets  Use with this mix  Pallets here
load                32.1%              33.3%          0.48
mill                89.7%              93.9%          3.47
lathe               63.2%              63.4%          1.13
gauge               50.1%              52.2%          0.98
bench               14.0%              14.9%          0.17
conveyor                -                  -          0.77

Visits per part  housing  shaft
load               1.000  1.000
mill               1.136  1.053
lathe                  -  1.053
gauge              1.136  1.053
bench              0.136      -
conveyor           1.000  1.000

The bottleneck is mill (89.7% load).
If mill runs more than 42.1% faster, it moves to lathe (63.2% load).

Caution: short and long steps share load, mill and gauge.
Outputs and lead times may be off by 10% or more, so leave a margin in the targets.
```

If any station has several machines, the station table has a `Machines` column too.

- **Lead time** is a pallet's average round trip, over good and scrapped parts, with any rework.
- **Load at targets** is the share of each machine's time that the targets need. It decides the
  bottleneck, and targets that make it 100% or more are refused.
- **Use with this mix** is usually a little higher, since whole pallets overshoot the targets.
- **Pallets here** counts those waiting and those on all of the station's machines.

## How far to trust it
The figures are long-run averages for step times that vary widely (exponentially), with room for
every queue and no breakdowns or changeovers. A steadier line usually does better. They're exact
for that model when all of the steps at each station take equally long, with any counts of machines,
and otherwise approximate.

Where steps are uneven, the approximation is kept within what a line can do. No station's use is
over 100%. Other products hold yours up only on the machines that their pallets can fill, and only
for as long as they work there. At worst, a visit waits for one step of every other pallet.

A simulation of the example makes 11.7 shafts an hour, not 12.04, so leave a margin in a target
that matters. Where one step at a station is more than 10% longer than another, the report prints a
caution, since the error can then pass 10% either way. So does a refusal that gives a closest mix.
Where a quick product is stuck behind a slow one, with four machines in a row and a fourfold
difference, it can be 26%.

On about 300 random factories with equal steps at each station, a plan's outputs were within 0.9% of
a simulation's, which is the simulation's own error. On as many with steps within 10% of each other,
and so no caution, they were within 1.7%. Both had stations of up to 20 machines.

The random factories below had two or three products, two to five stations, a peak load of up to
95%, and steps of any length from 15 seconds to 20 minutes. The error in output is that of a plan's
worst-predicted product, either way. The pallets needed were found by simulation, giving one at a
time to the worst-off product until every target was met.

| Machines at a station | 1 | 1 to 4 | 1 to 20 |
|-|-:|-:|-:|
| Plans | 1,500 | 1,500 | 1,493 |
| Median error in output | 6.8% | 3.7% | 1.2% |
| Nine in ten within | 20% | 14% | 11% |
| Worst error in output | 101% | 210% | 44% |
| Plans that missed a target by more than 5% | 18% | 4.3% | 0.5% |
| Worst miss | 35% | 58% | 10% |
| Plans with just the pallets needed | 53% | 62% | 69% |
| With fewer | 30% | 11% | 1.7% |
| With more | 17% | 27% | 29% |
| With at least 1.5 times as many | 4.7% | 4.3% | 3.5% |
| With at least twice as many | 1.7% | 1.6% | 0.9% |
| The most, as a multiple of those needed | 3.7 | 4.5 | 5.2 |
| The fewest, as a share of those needed | 21% | 21% | 67% |

Every plan that missed by more than 5% had the caution. The largest errors were for a quick product
that lives on the time that a slow one leaves at a busy station, since a small error in the slow
one's use is a large part of what's left.

The search grows quickly with the number of products. With 10 to 20 single machines, trying every
mix takes about 10 seconds and up to 2 GB for 4 products and 200 pallets, 5 and 100, or 6 and 60.
Uneven steps about double the time, and can do more than that if one station has nearly all of the
queue, or a slow product holds a few of a station's machines beside thousands of pallets.
It stops at the answer, so spare pallets cost nothing. A long search reports its progress on
standard error. Pallets that only sit in a delay count too, so several products with a day's curing
can be out of reach, as are more than about 15 products.

Stations of several machines shorten that reach. With ten stations, three of which have 4, 4 and 8
machines, 3 products and 60 pallets take under 0.1 s, and 3 and 300 take 5 s. 4 and 120 take 12 s
and 0.6 GB, 5 and 65 take 18 s and 1.6 GB, and 6 and 45 take 25 s and 4 GB. If four of the ten have
20 machines each, 3 and 220 take 3 s, and 4 and 92 take 7 s and 1 GB.

`--pallets` searches only among the pallets that are left to choose, and each count that you set
multiplies that work by about its size. So 38 for one of eight products takes a moment if the rest
need one each, and five products with 30 each take 3 s on 12 single machines. But if a count is too
low and other products are left open, the refusal can come only after every total up to the pallets
available. With one of four products named, that takes 5 s for 300 pallets. With one of eight named,
it takes 2 s for 30 pallets, 8 s for 40, and about 140 s and 12 GB for 60.

## What's proved, checked and tested
**Proved, of routes and loads**
- A route is accepted exactly when a new part can become a good one, and every step has a path to
  `done` or `scrap`. Every step's shares add up to exactly 100%.
- Fractions are added, subtracted, multiplied, divided and compared exactly.
- A station's work counts every product's steps there: the parts started, times their visits, times
  the step's length. The parts started are the target divided by the yield. Its load is that work
  divided by its count of machines.
- Speeding a station up divides its loads and step times by its new speed, and changes no other.
  Changing its count of machines changes no station's work, and no other station's count.
- There's never a plan if a station's work would fill all of its machines, and the refusal lists
  exactly those stations.
- The bottleneck is the station with the highest load, or all that tie, and never an idle one. It
  moves to the busiest of the rest, and does so exactly when it's sped up by more than the gain
  that's worked out.

**Proved, of plans,** for any number of products, pallets and machines. With `--pallets`, a "mix"
is one that has your counts, and "every target" includes those of the products that you named.
- A plan has a whole number of pallets for each product, at least one, and they add up to no more
  than are available.
- A product that you named has exactly your count, in a plan and in a refusal's closest mix.
- A plan's outputs, and its queues at the machines, are those of its own mix. It meets every target,
  to within a billionth.
- No mix with fewer pallets meets every target, and none with as many does better for its worst-off
  product.
- No pallet waits at a station that has a machine for every pallet in the mix.
- If a refusal gives a closest mix, then no mix of the pallets available meets every target, and
  none does better for its worst-off product.
- If it says that the products would need some number "even with no queues", that's more than are
  available, and fewer couldn't carry the parts that are being worked on or moved at the targets.
  If it says so of a product that you named, your count couldn't carry that product's. Either way,
  the number may not be enough once pallets queue.
- Your counts are called too many only if they add up to more than are available.
- With `--speed-up` or `--machines`, a plan never waits for the search of today's line.

**What the proofs leave out**
- They go by the outputs and queues that the analysis gives, and don't say that a real line will
  match. Where a station's steps are uneven, a plan can fall short on the floor, fewer pallets might
  do, and pallets that are called too few might be enough.
- "The analysis" is the plain recursion in src/textbook.stet, in floating point. Three steps that
  feed both it and the program are only tested: turning the exact loads and counts of machines into
  its inputs, finding how often a station's machines are all but full (src/crowding.stet), and
  correcting the waits where steps are uneven (src/bounds.stet and src/solo.stet). So the limits on
  how far other products hold yours up aren't proved. A mix whose corrections would crash counts as
  making nothing.
- They start once the file and the options have been read, and stop before the report is worded.
- They don't say that a run ends without a crash or running out of memory.

**Checked on every run:** the visit rates balance exactly, at every step and at the exits, so every
pass through rework counts. That this check tests the right equations is proved.

**Only tested**
- Reading the file and the options, and all that the report adds: rounding, lead times, station use,
  the pallets in delays and the caution. One test compares the printed mix, outputs, lead times,
  loads, station use, queues, bottleneck, caution and refusals with a plain model, on random
  factories of up to four products and 24 pallets, with up to four machines at a station, and with
  and without a what-if or set counts.
- That the analysis is right, against the exact distribution, a recursion in exact fractions and a
  simulation, and against the known answers for one machine and for one product. The pallets at each
  station are tested against the exact distribution, and to add up, with those in delays, to the
  mix. Use is tested to stay within 100%. Twenty nearly full machines are compared with the exact
  answer for up to 2,000 pallets.
- The limits on how far other products hold one up, on random lines of up to four products, with
  steps that differ up to a thousandfold, rare reworks and up to 20 machines at a station. The
  corrections are also compared with a plain version, and with a simulation on six lines.
- That large set counts get their plan in seconds.
- That a plan with no caution is within 10% of a simulation, on rows of up to 12 stations, of one
  machine or three.
- That with `--machines` or `--pallets`, a refusal doesn't wait for the search of today's line.
- That `--pallets` leaves a what-if's first and last lines as they are.
- That a refusal without a search agrees with the analysis, and which mix wins a tie.
