# Where the tests are
Run these commands from the top folder.

| Where | What belongs there | Run by |
|-|-|-|
| x.tests, beside x.stet | Tests of that one module. They can see its private names. | `stet test` |
| tests/ | Tests of the package as a caller sees it, with a file for each topic. They take their inputs from samples.tests, and their slow and plain answers from model.tests. | `stet test` |
| test/ | Scripts, for what only a built program shows, such as large inputs, planning time, the stack and other kinds of build. Each is named for what it checks. | `stet test --scripts` |
| slow/ | Scripts that take over a minute. | Hand, with `sh` |
| tests/support/ | The helpers, programs and C host that scripts share. Nothing here is a check by itself. | The scripts |

Stet runs each script that's directly in test/, so helpers can't go there. A script can't import a
.tests file, so a helper that both tests and scripts need goes in tests/support/.

A change has to pass .ci/run, which also proves the claims. Run slow/ too if the change could affect
how much stack planning takes.

The models and the measures never call the planner's code, however alike they look, since one slip
would then change both.
