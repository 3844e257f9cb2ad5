# Helpers for the tests

These files hold no tests. A module's own tests are beside it, as `plan.tests` is beside
`plan.stet`. Tests of the whole command are in src/command, by subject. The scripts in test/ run the
built program, for what a simulated machine can't show, such as its speed.

Four of the files give answers to compare the program's with. They're slow and plain on purpose.
Never let one share code with what it checks, or one slip would change both.

| To check | Use | What it is |
|-|-|-|
| The figures of one mix, to within float error | `oracle` | The exact distribution where steps are even, and the recursion in exact fractions for uneven single machines. It suits a few pallets, or thousands of one product. |
| The waits where steps are uneven | `corrections` | A second version of bounds.stet and solo.stet. `oracle` and `model` both use it. |
| All that the command prints | `model` | Random factory files, and a trial of every mix of up to 24 pallets. |
| That a plan would hold on the floor | `simulation` | A run of the factory, pallet by pallet. Only this one can show that the approximation itself is off, and it's good to about 1%. |

The rest are small things that several files need.

| File | What it has |
|-|-|
| `tool` | A simulated machine to run the command on, and ways to read what it prints. |
| `samples` | Factory files and steps. |
| `counting` | Lists of mixes. |
| `numbers` | Ranges for generated inputs, and comparisons of floats with fractions. |
