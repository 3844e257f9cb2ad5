# Notes

## Open questions about the spec
None.

## Rules that must always hold
1. I'm never given a plan for targets that would load a station's machines to 100% or more. I'm
   told every such station by name, and one whose machines together can cope is never blamed.
2. A route is rejected as one that can never finish if, and only if, it has a step with no way out
   of the line, or never makes a good part.
3. A plan meets every target by the analysis, with no more pallets than I have. Each product gets a
   whole number of them, at least one, and exactly my count if I named it with `--pallets`.
4. No mix with fewer pallets would have done, and I'm told that my pallets are too few only if no
   mix of them meets the targets. With `--pallets`, that's among the mixes that have my counts.
5. Every pass through rework, and every scrapped part, counts in the loads and the lead times.
6. The bottleneck that's named is the station with the highest load per machine at my targets,
   before and after a speed-up or a change of machines.
7. Every output, lead time and queue in the report is for the mix that it shows. The pallets at the
   stations add up to that mix, and no station's use is over 100%.
8. Other products hold mine up only on the machines that their pallets can fill, and only for as
   long as they work there. At worst, a visit waits for one step of every other pallet, and it never
   waits at a station that has a machine for every pallet in the mix.
9. Where all of the steps at each station take equally long, the figures are exact, and nothing
   corrects them.

## Other rules
**The file**
- A delay has no count of machines, not even `x1`.
- A step that no other step leads to is a mistake. A 0% branch counts as leading to a step, but not
  as a way out. Scrap is a way out.
- Steps may share a name unless a branch uses it. A name can't contain `,`, `=`, `%`, `#`, `->` or a
  control character, or be `pallets`, `station`, `delay`, `product`, `done` or `scrap`.
- Times and targets are above 0. Numbers are plain decimals of at most 30 digits.

**The plan**
- All pallets are alike and come from one pool, and each stays with its product.
- If two of the smallest mixes do equally well, the products listed first get the pallets.
- Outputs are compared to the nearest billionth of the target. The count of pallets needed with no
  queues allows a billionth too.
- Each pallet ahead in a queue counts for its own product's average time at that station.
- For rule 8, a pallet can be at any station that its route reaches, however rarely. If the
  approximation overfills a station, the products there lose the same share of their output until it
  fits, though none loses more than rule 8 allows, and the pallets that this stops count in its
  queue. A product that's below what rule 8 leaves it, beside the others' reported outputs, is
  lifted to that. Products that are lifted together keep their proportions, until each has what it's
  owed. A lift can overshoot, and is then taken back if it would put the mix's lowest share of
  target above both that product's first estimate and what it's owed while the others keep pace.

**The report**
- Counts from `--pallets` that exceed the pallets available, or leave too few for the rest, are
  refused with exit code 1, and aren't a mistake in the options. A refusal that depends on the
  counts says so.
- A delay is never the bottleneck.
- The gain at which the bottleneck moves is rounded up. A share just under 100% shows as `>99.9%`.
- The caution names each station whose steps are uneven, however many machines it has. A step that
  no part gets to doesn't count. A what-if's last line never has the caution.
- With `--speed-up` or `--machines`, the exit code is for the changed line, and the bottleneck's
  move is printed even if that line's targets are refused. A delay can be sped up too.
- The first line lists the speed-ups and then the machines, each in the order given. With any
  `--machines`, even one that repeats the file's count, the last line begins "With today's
  machines,".
