# Notes

## Open questions about the spec
1. **How much do processing times vary, and in what order does a machine work?** The spec gives only
   times, and names mean value analysis. Here times vary widely (exponentially), and a machine takes
   pallets in order of arrival. So a pallet waits for the work ahead of it, and not for its own step
   time once for each pallet ahead, as in the other textbook form. The two agree, and are exact,
   when all of the steps at a machine take equally long.
2. **What does "smallest" mean for a mix?** Here, the fewest pallets in total. All pallets are alike
   and come from one pool, and each stays with its product.
3. **Can an inspection scrap a part?** The spec names only rework. Here it can, and targets count
   good parts. A step that leads only to scrap is accepted, since its parts do leave the line, but a
   route that can never make a good part is rejected.
4. **Can a station have several machines?** Here a station is one machine. Two side by side are
   written as two stations with the route split between them.

## Rules that must always hold
1. I'm never given a plan for targets that would load a station to 100% or more. I'm told every such
   station by name, and a station that's below 100% is never blamed.
2. A route on which a part could go round for ever, or that never makes a good part, is rejected.
   A route that's sound is never rejected for that.
3. The pallet counts are whole numbers, and add up to no more than I have.
4. The mix that I'm given meets every product's target.
5. No mix with fewer pallets would have done, and I'm told that my pallets are too few only if no
   mix of them meets the targets.
6. Every pass through rework, and every scrapped part, counts in the loads and the lead times.
7. The bottleneck that's named is the busiest station at my targets, before and after a speed-up.
