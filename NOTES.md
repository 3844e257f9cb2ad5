# Notes

## Open questions about the spec
None.

## Rules that must always hold
1. I'm never given a plan for targets that would load a station's machines to 100% or more. I'm
   told every such station by name, and one whose machines together can cope is never blamed.
2. A route is rejected as one that can never finish if, and only if, it has a step with no way out
   of the line, or never makes a good part.
3. The pallet counts are whole numbers, and add up to no more than I have.
4. With any counts of machines or pallets, the mix that I'm given has a pallet for every product,
   and meets every target by the analysis.
5. No mix with fewer pallets would have done, and I'm told that my pallets are too few only if no
   mix of them meets the targets. With `--pallets`, that's among the mixes that have my counts, so
   the other products never get more in total than are needed beside them.
6. Every pass through rework, and every scrapped part, counts in the loads and the lead times.
7. The bottleneck that's named is the station with the highest load per machine at my targets,
   before and after a speed-up or a change of counts.
8. No pallet waits at a station that has a machine for every pallet in the mix, however uneven its
   steps.
9. A station's use is at most 100%, and the pallets at the stations add up to the mix.
10. In any plan, a product that I named with `--pallets` has exactly the count that I gave.
11. Every output, lead time and queue in the report is for the mix that it shows.
12. Other products hold mine up only on the machines that their pallets can fill, and only for as
    long as they work there. At worst, a visit waits for one step of every other pallet.
13. Where all of the steps at each station take equally long, the figures are exact, and nothing
    corrects them.

## Other rules
- Step times vary widely (exponentially). A station's machines share one queue, in order of arrival,
  and a step takes its whole time on the first that's free. Each pallet ahead counts for its own
  product's average time there.
- Where steps are uneven, a plan can miss its target on the floor. The report cautions, but no
  simulation tops up a plan, and no pallets are added for safety.
- The smallest mix has the fewest pallets in total. All pallets are alike and come from one pool,
  and each stays with its product.
- Every mix is tried, with no limit on time or memory. README.md gives the search's reach.
- An inspection can scrap a part, and targets count good parts. A step that leads only to scrap is
  accepted, since its parts do leave the line.
- A station has 1 to 20 like machines, and a delay has no count, not even `x1`. More machines don't
  shorten a step, so they change neither the lead time nor the pallets needed with no queues.
- Of the smallest mixes, the one whose worst-off product is furthest above its target wins. In a
  tie, the products listed first get the pallets. The worst-off may be one that `--pallets` names.
- Counts from `--pallets` that exceed the pallets available, or leave too few for the rest, are
  refused with exit code 1, and aren't a mistake in the options. A refusal that depends on the
  counts says so, and its closest mix has them.
- Outputs are compared to the nearest billionth of the target, so one that's exactly on target
  counts. The count of pallets needed with no queues allows a billionth too.
- Where the approximation puts a product below what rule 12 leaves it, its output is lifted to
  that. The others' work is counted at the outputs that the report gives them. Products that are
  lifted together keep their proportions, until each has what it's owed.
- For rule 12, a pallet can be at any station that its route reaches, however rarely. A machine is
  kept for a product only if all of the others' pallets together can't fill the station.
- If the approximation would keep a station's machines busy for more than 100% of the time, the
  products that visit it lose the same share of their output until it fits, but none loses more than
  rule 12 allows. The pallets that this holds back are counted in that station's queue.
- When the pallets are too few, the message gives the closest mix, or else how many would be needed
  even with no queues. It doesn't search beyond those available.
- Stations with exactly the same highest load are all named as the bottleneck. A delay or an idle
  station never is.
- The gain at which the bottleneck moves is rounded up. A share just under 100% shows as `>99.9%`.
- The caution names each station where one step is more than 10% longer than another, however many
  machines it has. A step that no part gets to doesn't count. A refusal has it only with a closest
  mix, and a what-if's last line never does.
- With `--speed-up` or `--machines`, the exit code is for the changed line, and the bottleneck's
  move is printed even if that line's targets are refused. A delay can be sped up too.
- The first line lists the speed-ups and then the counts, each in the order given. With any
  `--machines`, even one that repeats the file's count, the last line begins "With today's
  machines," and is about the file's line with neither kind of change.
- With `--machines` or `--pallets`, a refusal is reported before the search of today's line, which
  can be far longer.
- The station table has a `Machines` column only if the planned line has a station of several.
- A step that no other step leads to is a mistake. A 0% branch counts as leading to a step, but not
  as a way out.
- Steps may share a name unless a branch uses it. A name can't contain `,`, `=`, `%`, `#`, `->` or a
  control character, or be `pallets`, `station`, `delay`, `product`, `done` or `scrap`.
- Times and targets are above 0. Numbers are plain decimals of at most 30 digits.
