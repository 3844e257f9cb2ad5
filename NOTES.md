# Notes

## Open questions about the spec
1. **How much do processing times vary, and in what order does a machine work?** The spec gives only
   times, and names mean value analysis. Here times vary widely (exponentially), and a machine takes
   pallets in order of arrival. So a pallet waits for the work ahead of it, and each pallet ahead
   counts for its own product's average time at that machine. That's exact when all of the steps at
   a machine take equally long. Otherwise a plan can miss its target on the floor: the example's does
   by 3%, and README.md has worse cases. The report cautions, and adds no pallets for safety. The
   alternative is to check each cautioned plan by simulation, and add pallets until it holds.
2. **What does "smallest" mean for a mix?** Here, the fewest pallets in total. All pallets are alike
   and come from one pool, and each stays with its product.
3. **Can an inspection scrap a part?** The spec names only rework. Here it can, and targets count
   good parts. A step that leads only to scrap is accepted, since its parts do leave the line, but a
   route that can never make a good part is rejected.
4. **Can a station have several machines?** Here a station is one machine. Two side by side are
   written as two stations with the route split between them.
5. **Who gives way when the approximation overfills a machine?** Here every product that visits it
   loses the same share of its output, even one that sends it only a rare rework, and which can then
   be given 12 pallets where 10 would do. The alternative is to lengthen the wait for each visit,
   which mends that case, but was no closer to a simulation on random factories.
6. **How many are "a few" products, and with how many pallets?** Here every mix is tried, with no
   limit on time or memory, so that the answer is the smallest. The alternative for larger lines is
   an approximate search, which would be quick but couldn't promise that.

## Rules that must always hold
1. I'm never given a plan for targets that would load a station to 100% or more. I'm told every such
   station by name, and a station that's below 100% is never blamed.
2. A route is rejected as one that can never finish if, and only if, it has a step with no way out
   of the line, or never makes a good part.
3. The pallet counts are whole numbers, and add up to no more than I have.
4. The mix that I'm given has a pallet for every product, and meets every target by the analysis.
5. No mix with fewer pallets would have done, and I'm told that my pallets are too few only if no
   mix of them meets the targets.
6. Every pass through rework, and every scrapped part, counts in the loads and the lead times.
7. The bottleneck that's named is the busiest station at my targets, before and after a speed-up.

## Other rules
- Of the smallest mixes, the one whose worst-off product is furthest above its target wins. In a
  tie, the products listed first get the pallets.
- Outputs are compared to the nearest billionth of the target, so one that's exactly on target counts.
  The count of pallets needed with no queues allows a billionth too.
- If the approximation would keep a machine busy for more than 100% of the time, the outputs of the
  products that visit it are cut back until it fits. The pallets that this holds back are counted in
  that machine's queue.
- When the pallets are too few, the message gives the closest mix, or else how many would be needed
  even with no queues. It doesn't search beyond those available.
- Machines with exactly the same highest load are all named as the bottleneck. A delay or an idle
  machine never is.
- The gain at which the bottleneck moves is rounded up. A share just under 100% shows as `>99.9%`.
- The caution names each machine where one step is more than 10% longer than another. A step that no
  part gets to doesn't count.
- With `--speed-up`, the exit code is for the faster line, and the bottleneck's move is printed even
  if that line's targets are refused. A delay can be sped up too.
- A step that no other step leads to is a mistake. A 0% branch counts as leading to a step, but not
  as a way out.
- Steps may share a name unless a branch uses it. A name can't contain `,`, `=`, `%`, `#`, `->` or a
  control character, or be `pallets`, `station`, `delay`, `product`, `done` or `scrap`.
- Times and targets are above 0. Numbers are plain decimals of at most 30 digits.
