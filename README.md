# Factory Pallet Count

Adding pallets to a production line often brings longer queues and no more output. `pallets` tells a
supervisor how many each product should have circulating to meet its hourly target, with the fewest
in total. You list your stations, routes and targets in a text file. It reports that mix of pallets,
the lead times, each station's use, and where the bottleneck would move if a machine were faster.

It works out how often a part visits each station, counting rework and scrap. Then it adds one
pallet at a time, and finds the average queues of every mix by mean value analysis, until a mix
meets all of the targets.

It's proved that, by this analysis, the plan meets every target and no smaller mix does. How well
the analysis matches a line is only tested, and it can be far off where short and long steps share a
station. See [How far to trust it](#how-far-to-trust-it) and
[What's proved, checked and tested](#whats-proved-checked-and-tested).

## An example
The file examples/gearbox.txt describes a line with two products.

```
# A cell that machines housings and shafts for gearboxes.
pallets 40

station load
station mill
station lathe
station gauge
station bench
delay conveyor

product housing 10/h
  load      1m
  conveyor  2m
  mill      3m
  gauge     90s  -> 12% rework, 2% scrap, done
  rework at bench 6m -> mill

product shaft 12/h
  load      45s
  conveyor  2m
  lathe     3m
  keyway at mill 90s
  gauge     1m   -> 5% lathe, done
```

From the top of this project, build the command and run it on that file.

```sh
stet build -o tmp/pallets
tmp/pallets examples/gearbox.txt
```

It prints this report.

```
Circulate 7 pallets, of the 40 available.

Product  Pallets  Target/h  Output/h   Yield  Lead time  With no queues
housing        3     10.00     10.70   97.7%   16.4 min         8.9 min
shaft          4     12.00     12.04  100.0%   19.9 min         8.5 min

Station   Load at targets  Use with this mix  Pallets here
load                32.1%              33.3%          0.48
mill                89.7%              93.9%          3.47
lathe               63.2%              63.4%          1.13
gauge               50.1%              52.2%          0.98
bench               14.0%              14.9%          0.17
conveyor                -                  -          0.77

Visits per part  housing  shaft
load               1.000  1.000
mill               1.136  1.053
lathe                  -  1.053
gauge              1.136  1.053
bench              0.136      -
conveyor           1.000  1.000

The bottleneck is mill (89.7% load).
If mill runs more than 42.1% faster, it moves to lathe (63.2% load).

Caution: short and long steps share load, mill and gauge.
Outputs and lead times may be off by 10% or more, so leave a margin in the targets.
```

- **Lead time** is a pallet's average round trip, over good and scrapped parts, with any rework.
- **Load at targets** is the share of each machine's time that the targets need. It decides the
  bottleneck, and targets that make it 100% or more are refused.
- **Use with this mix** is usually a little higher, since whole pallets overshoot the targets.
- **Pallets here** counts those waiting and those on all of the station's machines.

If the planned line has a station of several machines, the station table has a `Machines` column too.

If the targets can't be met, it says why instead. It names any station that they would load to 100%
or more. If your pallets are too few, it gives the closest mix of them, or else says how many you
would need even with no queues. It doesn't search beyond the pallets that you have.

The exit code is 0 for a plan, 1 if the targets can't be met, 2 for a mistake in the file or the
options (including a route that can never finish), and 3 if the output couldn't be written. A closed
pipe gives 141.

## The factory file
Give `-` in place of the file's name to read it from standard input. It has these kinds of lines.

| Line | Meaning |
|-|-|
| `pallets COUNT` | The pallets available to all of the products together. |
| `station NAME` | One machine, which takes pallets in order of arrival. List it before it's used. |
| `station NAME x4` | Four like machines, or any count from 1 to 20. They share one queue, and a step takes its whole time on the first that's free. |
| `delay NAME` | A place with no queue, such as a conveyor or a cooling rack. |
| `product NAME RATE/h` | A product and its target in good parts. Its steps follow, and parts start at the first. |
| `STATION TIME` | A step, named after its station. A time is written as `45s`, `2.5m` or `1h`. |
| `NAME at STATION TIME` | A step with a name of its own. |
| `… -> 12% rework, done` | Where parts go next: a step, `done` or `scrap`. The shares add up to 100%, and one may be left out to take the rest. |

Without `->`, a part goes to the next line's step, or is done after the last. When it's done or
scrapped, its pallet starts again with a new part. Names are single words, and `#` starts a comment.

## Trying a change
Three options change the plan without changing the file. You can repeat each for several stations or
products, and combine them.

```sh
tmp/pallets examples/gearbox.txt --speed-up mill=50%
tmp/pallets examples/gearbox.txt --machines mill=2
tmp/pallets examples/gearbox.txt --pallets housing=6
```

`--speed-up` makes all of a station's machines faster. At 50%, they do half as much work again in
the same time.

`--machines` gives a station from 1 to 20 machines, to show what another one buys, or what happens
while one is down.

Either of those makes the run a what-if. Its first line says where the bottleneck moves, and its
plan is for the changed line. Its last line says how many pallets today's line needs, as the file
has it and with no options. That can take much longer to find than the plan.

`--pallets` sets a product's count to exactly that many, a whole number of at least 1. They count in
the mix's total, and the other products get the fewest that will do beside them. Name every product
to see what today's counts cost in lead time. A product that you name still has to meet its target,
or the counts are refused, even if you name them all. A pallet for one product can raise another's
output, so the others may get more than their own targets need, just to help one that you named.

## How far to trust it
The figures are long-run averages for step times that vary widely (exponentially), with room for
every queue and no breakdowns or changeovers. A steadier line usually does better. They're exact
for that model when all of the steps at each station take equally long, with any counts of machines,
and otherwise approximate.

Where steps are uneven, the approximation is kept within what a line can do. No station's use is
over 100%. Other products hold yours up only on the machines that their pallets can fill, and only
for as long as they work there. At worst, a visit waits for one step of every other pallet.

But a pallet counts as able to fill a machine at every station on its route, even one that it rarely
comes to, and that can cost many pallets. Say that a frame takes 4 hours on `mill x2`, and pins take
a minute there and a minute at a wash. For 0.2 frames and 35 pins an hour, the plan has 3 pallets,
since the frame's one pallet always leaves the pins a mill. Now add a shaft on its own lathe, with
`0.01%` rework at the mill. Its pallet counts as filling the second mill, so the plan has 37
pallets, where 4 do in simulation.

A simulation of the example makes 11.7 shafts an hour, not 12.04, so leave a margin in a target
that matters. The program runs no simulation itself, and adds no pallets for safety.

Where one step at a station is more than 10% longer than another, the report prints a caution, since
the error can then pass 10% either way. So does a refusal that gives a closest mix. Where a quick
product is stuck behind a slow one, with four machines in a row and a fourfold difference, it can be
26%.

On about 300 random factories with equal steps at each station, a plan's outputs were within 0.9% of
a simulation's, which is the simulation's own error. On as many with steps within 10% of each other,
and so no caution, they were within 1.7%. Both had stations of up to 20 machines.

The random factories below had two or three products, two to five stations, a peak load of up to
95%, and steps of any length from 15 seconds to 20 minutes. The error in output is that of a plan's
worst-predicted product, either way. The pallets needed were found by simulation, giving one at a
time to the worst-off product until every target was met.

| Machines at a station | 1 | 1 to 4 | 1 to 20 |
|-|-:|-:|-:|
| Plans | 1,500 | 1,500 | 1,493 |
| Median error in output | 6.8% | 3.7% | 1.2% |
| Nine in ten within | 20% | 14% | 11% |
| Worst error in output | 101% | 210% | 44% |
| Plans that missed a target by more than 5% | 18% | 4.3% | 0.5% |
| Worst miss | 35% | 58% | 10% |
| Plans with just the pallets needed | 53% | 62% | 69% |
| With fewer | 30% | 11% | 1.7% |
| With more | 17% | 27% | 29% |
| With at least 1.5 times as many | 4.7% | 4.3% | 3.5% |
| With at least twice as many | 1.7% | 1.6% | 0.9% |
| The most, as a multiple of those needed | 3.7 | 4.5 | 5.2 |
| The fewest, as a share of those needed | 21% | 21% | 67% |

Every plan that missed by more than 5% had the caution. The largest errors were for a quick product
that lives on the time that a slow one leaves at a busy station, since a small error in the slow
one's use is a large part of what's left.

## How large a line it can search
The search tries every mix, with no limit on its time or memory, and the mixes multiply quickly with
the number of products. More than about 15 products are out of reach. Pallets that only sit in a
delay count too, so several products with a day's curing can be as well. The search stops at the
answer, so spare pallets cost nothing, and a long one reports its progress on standard error.

This is about what it takes to try every mix of up to so many pallets.

| Stations | Products | Pallets | Time | Memory |
|-|-:|-:|-:|-:|
| 10 to 20 single machines | 4 | 200 | 10 s | up to 2 GB |
| | 5 | 100 | 10 s | up to 2 GB |
| | 6 | 60 | 10 s | up to 2 GB |
| Ten, of which three have 4, 4 and 8 machines | 3 | 60 | under 0.1 s | |
| | 3 | 300 | 5 s | |
| | 4 | 120 | 12 s | 0.6 GB |
| | 5 | 65 | 18 s | 1.6 GB |
| | 6 | 45 | 25 s | 4 GB |
| Ten, of which four have 20 machines each | 3 | 220 | 3 s | |
| | 4 | 92 | 7 s | 1 GB |

Uneven steps about double the time. They can do more than that if one station has nearly all of the
queue, or if a slow product holds a few of a station's machines beside thousands of pallets.

With `--pallets`, it searches only among the pallets that are left to choose, and each count that
you set multiplies that work by about its size. But if a count is too low, and other products have
no count, the refusal can come only after it has tried every total up to the pallets available.

| Counts that you set | Products | Pallets | Answer | Time | Memory |
|-|-:|-:|-|-:|-:|
| One of 38, where the rest need one each | 8 | 45 | a plan | a moment | |
| 30 for each, on 12 single machines | 5 | 150 | a plan | 3 s | |
| One that's too low | 4 | 300 | a refusal | 5 s | |
| | 8 | 30 | a refusal | 2 s | |
| | 8 | 40 | a refusal | 8 s | |
| | 8 | 60 | a refusal | 140 s | 12 GB |

## What's proved, checked and tested
**Proved, of routes and loads**
- A route is accepted exactly when a new part can become a good one, and every step has a path to
  `done` or `scrap`. Every step's shares add up to exactly 100%.
- Fractions are added, subtracted, multiplied, divided and compared exactly.
- A station's work counts every product's steps there: the parts started, times their visits, times
  the step's length. The parts started are the target divided by the yield. Its load is that work
  divided by its count of machines.
- Speeding a station up divides its loads and step times by its new speed, and changes no other.
  Changing its count of machines changes no station's work, and no other station's count.
- There's never a plan if a station's work would fill all of its machines, and the refusal lists
  exactly those stations.
- The bottleneck is the station with the highest load, or all that tie, and never an idle one. It
  moves to the busiest of the rest, and does so exactly when it's sped up by more than the gain
  that's worked out.

**Proved, of plans,** for any number of products, pallets and machines. With `--pallets`, a "mix"
is one that has your counts, and "every target" includes those of the products that you named.
- A plan has a whole number of pallets for each product, at least one, and they add up to no more
  than are available.
- A product that you named has exactly your count, in a plan and in a refusal's closest mix.
- A plan's outputs, and its queues at the machines, are those of its own mix. It meets every target,
  to within a billionth.
- No mix with fewer pallets meets every target, and none with as many does better for its worst-off
  product.
- No pallet waits at a station that has a machine for every pallet in the mix.
- If a refusal gives a closest mix, then no mix of the pallets available meets every target, and
  none does better for its worst-off product.
- If it says that the products would need some number "even with no queues", that's more than are
  available, and fewer couldn't carry the parts that are being worked on or moved at the targets.
  If it says so of a product that you named, your count couldn't carry that product's. Either way,
  the number may not be enough once pallets queue.
- Your counts are called too many only if they add up to more than are available.
- With `--speed-up` or `--machines`, a plan never waits for the search of today's line.

**What the proofs leave out**
- They go by the outputs and queues that the analysis gives, and don't say that a real line will
  match. Where a station's steps are uneven, a plan can fall short on the floor, fewer pallets might
  do, and pallets that are called too few might be enough.
- "The analysis" is the plain recursion in src/textbook.stet, in floating point. Three steps that
  feed both it and the program are only tested: turning the exact loads and counts of machines into
  its inputs, finding how often a station's machines are all but full (src/crowding.stet), and
  correcting the waits where steps are uneven (src/bounds.stet and src/solo.stet). So the limits on
  how far other products hold yours up aren't proved. A mix whose corrections would crash counts as
  making nothing.
- They start once the file and the options have been read, and stop before the report is worded.
- They don't say that a run ends without a crash or running out of memory.

**Checked on every run:** the visit rates balance exactly, at every step and at the exits, so every
pass through rework counts. That this check tests the right equations is proved.

**Only tested**
- Reading the file and the options is only tested. So is all that the report adds: rounding, lead
  times, station use, the pallets in delays and the caution. The printed plans and refusals are
  compared with a plain model's, on random factories of up to four products, 24 pallets and four
  machines at a station, with and without a what-if or set counts.
- The analysis is compared with the exact distribution, a recursion in exact fractions, a simulation,
  and the known answers for one machine and for one product. The pallets at each station are tested
  against the exact distribution, and to add up, with those in delays, to the mix. Use is tested to
  stay within 100%. Twenty nearly full machines are compared with the exact answer for up to 2,000
  pallets.
- The limits on how far other products hold one up are tested on random lines of up to four
  products, with steps that differ up to a thousandfold, rare reworks and up to 20 machines at a
  station. The corrections are also compared with a plain version, and with a simulation on six
  lines.
- A plan with no caution is tested to be within 10% of a simulation, on rows of up to 12 stations,
  of one machine or three.
- Scripts check that large set counts get their plan in seconds, and that with `--machines` or
  `--pallets`, a refusal doesn't wait for the search of today's line.
- Other tests check that `--pallets` leaves a what-if's first and last lines as they are, that a
  refusal without a search agrees with the analysis, and which mix wins a tie.

## Working on it
A change has to pass `stet prove --thorough` and `stet test --thorough --scripts`. NOTES.md has the
rules that it has to keep, and src/support/README.md says where the tests are and what they can use.

| Job | Files in src |
|-|-|
| Running the command and wording its output | main, report |
| Reading the file and the options | parse, options, quantity, factory, route |
| Working out the exact loads | visits, workload, fraction |
| Choosing between a plan and a refusal | plan |
| Searching the mixes | mva, mixes, scoring, outcome |
| Estimating each mix's waits | network, tables, parts, crowding |
| Correcting the waits where steps are uneven | bounds, lifting, ceiling, solo |
| Saying what the claims mean, and proving them | textbook, rational, lemmas/ |
