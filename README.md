# phone-rack

Simulates hosts that share a rack of phones to test an app, over a network that loses, repeats and
reorders messages. You give it phones, tests and hidden faults. The nodes never see the faults, and
have to work out which failures are the app's, which are a phone's, and what never got tested.

    stet build
    tmp/main scenarios/bank.json            # the report
    tmp/main scenarios/bank.json --seed 7   # the same rack, with different luck
    tmp/main scenarios/chain.json --trace   # every event, and then the report

In the last, two waiting tests move along a chain of substitutes to free the only Fold:

       21  login [Fold or Pixel] shifts from fold to pixel
       21  balance [Pixel or Moto] shifts from pixel to moto
       21  bo books fold for split screen [Fold]

It exits with 0 if every combination passed, 1 if the app failed, 3 if it didn't but something is
untested or inconclusive, and 2 if the command line or the scenario is wrong.

## A scenario
```json
{
  "hosts": ["ada", "bo"],
  "phones": [{"name": "px1", "model": "Pixel"}, {"name": "fold", "model": "Fold"}],
  "tests": [
    {"name": "login", "needs": [["Pixel", "Fold"]]},
    {"name": "pay a friend", "needs": [["Pixel"], ["Fold"]], "ticks": 30, "submitted_at": 10}
  ],
  "faults": [{"kind": "broken", "phone": "fold"}],
  "network": {"loss": 20, "repeats": 10, "max_delay": 3},
  "timing": {"reset": 5, "check": 5, "silence": 30},
  "deadline": 100000
}
```
Only `hosts`, `phones` and `tests` are required. Times are in ticks, and chances are percentages.
- Each entry of `tests` is one *combination* to cover. `needs` has a list for each phone that it needs
  at once, of the models that will do. So login takes one phone of either model, and the payment takes
  two. To cover a test on two models, list it twice. A test takes 20 ticks unless it says otherwise.
- The network is perfect by default, with a delay of one tick.
- `timing` is how long a reset and the known good test take, and how long the rack waits for a silent
  host. Its defaults, and the deadline's, are those above.

| A fault's `kind` | Its fields | What happens |
|-|-|-|
| `broken` | `phone`, `chance`?, `from`? | Tests fail on the phone, including the known good one |
| `bug` | `test`, `model`?, `chance`? | The test fails, on any phone or just on that model |
| `unplugged` | `phone`, `from`?, `until`? | The phone vanishes |
| `crashed` | `host`, `from`?, `until`? | The host stops its runs, and forgets everything |
| `cut_off` | `host`, `from`?, `until`? | The host carries on, but its messages are lost |

Without those marked `?`, a fault strikes every time, from the start, for good.

## How it works
- **A host** (src/host.stet) plans its share of the tests on its latest copy of the rack's board,
  which says who is next in line for each phone. If a test's phones are all booked, it finds a chain of
  waiting tests that can shift to substitutes (src/planner.stet). It runs the tests that it's given
  phones for, and retries failures elsewhere (src/retry.stet).
- **The rack** (src/rack.stet) takes each plan whole or not at all (src/board.stet), and lends a test
  its phones when all of them are ready (src/pool.stet). It resets phones, gives suspects the known
  good test and takes phones back from silent hosts. Its journal of results is the evidence for the
  retries and the report (src/casebook.stet).
- Each node repeats all that it has to say at every tick (src/messages.stet), and
  src/simulation.stet runs them on the simulated network and hardware.

## What's proved, and what's tested
Proved of the rack's records, whatever messages and signals reach it:
- A test has all of its phones or none, both while it waits and while it runs. No phone is lent to
  two tests, and no two are next in line for one.
- A phone that's interrupted or unplugged isn't lent again until its reset is reported done.
- A phone is withdrawn when its known good test is reported failed, and at no other time.
- A plan that shifts waiting tests leaves every one of them booked.

Proved of the verdicts:
- A combination's verdict is a pass only if it has a run that passed, and each run that failed is
  marked with a phone that failed the known good test. The build's is a pass only if all of those are.
- The app is blamed exactly when two failures are marked with phones that all passed that test.

Only tested: that those marks come from the right known good test, that the printed report follows
the verdicts, that hosts and wiring keep to the rack's records, where retries go, that a chain is
found whenever there is one (against brute force), and that the work gets finished. src/audit.tests
plays random scenarios, and checks the rules in NOTES.md against what happened on the hardware and
against the hidden faults. That a planner's plan fits its own board is checked at run time.

200 phones and 5,000 tests take about 4 seconds, and 500 phones and 10,000 tests about 30.
