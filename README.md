# phone-rack

Simulates hosts that share a rack of phones to test an app, over a network that loses, repeats and
reorders messages. You give it phones, tests and hidden faults. The nodes never see the faults, and
have to work out which failures are the app's, which are a phone's, and what never got tested.

    stet build
    tmp/main scenarios/bank.json            # the report
    tmp/main scenarios/bank.json --seed 7   # the same rack, with different luck
    tmp/main scenarios/chain.json --trace   # every event, and then the report

In the last, two waiting tests move along a chain of substitutes to free the only Fold:

       21  login [Fold or Pixel] shifts from fold to pixel
       21  balance [Pixel or Moto] shifts from pixel to moto
       21  bo books fold for split screen [Fold]

It exits with 0 if every combination passed, 1 if the app failed, 3 if it didn't but something is
untested or inconclusive, and 2 if the command line or the scenario is wrong.

A pass has one limit. A run is *lost* if the rack takes its phones back with no result, and the test
then runs again on the same models. If those can't be had, a pass on a substitute still counts, and
so does the exit code of 0, though the lost run may have met a bug. The entry says so, with a line for
each list of models on which the test lost a run and has no recorded pass:

    login [Fold or Pixel]:
      passed on px (Pixel)
      no result on Fold

## Catching a flaky phone
A phone that fails now and then usually passes its one known good test, so the build takes the blame.
In scenarios/flaky.json, px1 fails every other time, which would leave both tests inconclusive. But
that scenario has `"probation": {"strikes": 2, "rounds": 4}`:

    Passed (2)
      login [Pixel]:
        failed on px1 (Pixel); known good test: px1 passed; withdrawn later: px1
        passed on px2 (Pixel)
      balance [Pixel]:
        failed on px1 (Pixel); known good test: px1 failed round 2 of 4
        passed on px2 (Pixel)

    Device faults (1)
      px1 (Pixel): withdrawn, after it failed the known good test

A phone's *strikes* are the failures that used it, less those of any combination that has also failed
without it. A suspect with at least `strikes` of them gets the known good test `rounds` times in a row,
and is withdrawn at the first that it fails.

With probation, a withdrawn phone's earlier failures are *in doubt*, unless a bad phone already accounts
for them. They don't blame the app, so an app failure can be taken back and run again. A pass on the
same models *clears* them, as it did for login. A pass on a substitute leaves the test inconclusive.

More rounds cost time. A good phone on probation is lent to nobody for `rounds` times `timing.check`
ticks, which for 8 rounds is 40 in place of 5. Passing takes no strikes away, so a real bug that shows
on your only Fold can cost that after each failure.

And a lucky phone can still pass them all. One that fails 30% of the time passes 4 rounds about one time
in 4, and 8 rounds about one time in 17. Its failures then count against the build as before, and so do
those of a phone that never gets enough strikes.

## A scenario
```json
{
  "hosts": ["ada", "bo"],
  "phones": [{"name": "px1", "model": "Pixel"}, {"name": "fold", "model": "Fold"}],
  "tests": [
    {"name": "login", "needs": [["Pixel", "Fold"]]},
    {"name": "pay a friend", "needs": [["Pixel"], ["Fold"]], "ticks": 30, "submitted_at": 10}
  ],
  "faults": [{"kind": "broken", "phone": "fold"}],
  "network": {"loss": 20, "repeats": 10, "max_delay": 3},
  "timing": {"reset": 5, "check": 5, "silence": 30, "blip": 0},
  "probation": {"strikes": 2, "rounds": 8},
  "deadline": 100000
}
```
Only `hosts`, `phones` and `tests` are required. Times are in ticks, and chances are percentages.
- Each entry of `tests` is one *combination* to cover. `needs` has a list for each phone that it needs
  at once, of the models that will do. So login takes one phone of either model, and the payment takes
  two. To cover a test on two models, list it twice. A test takes 20 ticks unless it says otherwise.
- The network is perfect by default, with a delay of one tick.
- `timing` is how long a reset and the known good test take, and how long the rack waits for a silent
  host. Its defaults, and the deadline's, are those above.
- `timing.blip`, 0 or more, rides out a loose cable. An idle phone that's plugged in again at most that
  many ticks after it was unplugged goes straight back into service. Any other is reset on its return:
  one that was away for longer, or that was lent, being reset or having the known good test.
  `"from": 10, "until": 13` is 3 ticks. Faults that overlap or touch make one absence, and separate ones
  are each judged alone. However short the absence, a test that was waiting for the phone loses its place.
- There's no `probation` by default. It needs both `strikes`, at least 1, and `rounds`, at least 2.

| A fault's `kind` | Its fields | What happens |
|-|-|-|
| `broken` | `phone`, `chance`? or `pattern`?, `from`? | Tests fail on the phone, including the known good one |
| `bug` | `test`, `model`?, `chance`? | The test fails, on any phone or just on that model |
| `unplugged` | `phone`, `from`?, `until`? | The phone vanishes |
| `crashed` | `host`, `from`?, `until`? | The host stops its runs, and forgets everything |
| `cut_off` | `host`, `from`?, `until`? | The host carries on, but its messages are lost |

Without those marked `?`, a fault strikes every time, from the start, for good.

A `pattern` such as `"FPPF"` makes a phone flaky in a way that you can replay. From `from` on, each run
or known good test that reaches its end on the phone takes the next letter, going round and round. F
fails it, and P leaves it to the other faults.

## How it works
- **A host** (src/host.stet) plans its share of the tests on its latest copy of the rack's board,
  which says who is next in line for each phone. If a test's phones are all booked, it finds a chain of
  waiting tests that can shift to substitutes (src/planner.stet). It leaves places empty for the first
  test that needs several phones, whichever host's that is. It runs the tests that it's given phones
  for, retries failures elsewhere, and repeats lost runs on the same models (src/retry.stet).
- **The rack** (src/rack.stet) takes each plan whole or not at all (src/board.stet), and lends a test
  its phones when all of them are ready (src/pool.stet). It resets phones, gives suspects the known
  good test and takes phones back from silent hosts. Its journal of results is the evidence for the
  retries and the report (src/casebook.stet).
- Each node repeats all that it has to say at every tick (src/messages.stet), and
  src/simulation.stet runs them on the simulated network and hardware.

## What's proved, and what's tested
Proved of the rack's records, whatever messages and signals reach it:
- A test has all of its phones or none, both while it waits and while it runs. No phone is lent to
  two tests, no two are next in line for one, and none waits for a phone that's gone.
- A phone that's interrupted, or unplugged for more than `blip` ticks, isn't lent again until its reset
  is reported done. One that left idle and is back within `blip` ticks is ready at once.
- When a host that the rack hasn't given up on reboots or goes silent, all of its phones are reset.
  The rack's timeout never takes phones from a host that it has heard from in time.
- A phone is withdrawn when its known good test is reported failed, and at no other time.
- A suspect goes on probation exactly when its reset ends with enough strikes in the journal.
- A waiting test keeps a place, whatever plans arrive, until it starts, one of its phones is
  unplugged or withdrawn, or its host reboots or goes silent.
- The journal only grows. It gains the result of each known good test that the rack ordered, the
  first result that arrives for each lease that still stands, and the loss of each run whose phones
  are taken back without one, and nothing else. A request that's been overtaken, or that shows a
  reboot, may have its results ignored. A whole probation counts as one known good test.

Proved of the rack's orders in every simulation's timeline, going only by the orders and signals
that came before (src/wiring.stet):
- A test is connected to a full set of phones, none of which is connected already, unplugged,
  found bad, or owed a reset or the known good test. A phone that was unplugged is owed a reset,
  unless it was idle and came back within `blip` ticks.
- No phone is reset while it's connected or unplugged, or when it's owed none. It gets the known good
  test only after a failure and then a reset, and is withdrawn only if it fails that.
- A phone on probation is connected to no test until it has passed all of its rounds in a row. It's
  reset between them only if it's unplugged, and then it begins again.
 After each tick, the phones that the records show as lent, being reset,
  being checked or withdrawn are just those that have had that order.

Proved of the verdicts, in terms of the rack's whole journal:
- Every run in the journal is weighed, for its own combination. A failure is marked with the first
  known good test that each of its phones had after it.
- A combination is a pass exactly when it has a run that passed, and each run that failed used a
  phone that failed its next known good test. With probation, a phone that failed a later one will
  do, but only if the combination has passed on the same models.
- Each lost run's models are those of one of its combination's recorded passes, or are on its list of
  models with no result. That a Passed entry prints that list, and that it holds no more, is only tested.
- The app is blamed exactly when two runs failed on phones that all passed their next one. With
  probation, none of those phones may have failed one since.
- After a simulation, the exit code is 1 if the app is blamed, 0 if every combination is a pass, and
  otherwise 3. It's 2 instead only if printing the report failed.

The proofs stop at the rack's edge, and cover only calls that return. They take "a full set" from
`Lab.is_full_set`, and a run's models from `Lab.models_of`, which the code uses too. Those functions
are only tested, and so are these:
- that the hardware does as it's ordered, and that hosts report what really happened
- that the printed report follows the verdicts, and the trace's bookings and shifts follow the board
- that a lost run is repeated on the same models, and which reason an untested entry gives
- that places are left empty for a test that needs several phones, and later tests can't put it off
- that a failure in doubt is retried, and that a pattern's letters are taken in turn
- that a scenario is read as it's written, and that faults that overlap or touch make one absence
- that a sound plan is accepted, that a test starts once its phones are ready, where retries go,
  that a chain is found whenever one is allowed (against brute force), and that the work gets finished

That a planner's plan fits its own board is checked at run time.

src/audit.tests plays random scenarios, some crowded, some flaky, some with loose cables and some cut
short, and checks the rules in NOTES.md against what happened on the hardware and against the hidden
faults. It follows who holds each place and where a test goes after a lost run, and works out its own
strikes, rounds and verdicts from the timeline to compare with the printed report. src/main.tests
holds the real command's report and exit code to those verdicts too. src/fairness.tests puts long
queues and steady streams of later tests behind one that needs several phones, which has to get its
verdict in the time of a few runs.

200 phones and 5,000 tests take about 4 seconds, and 500 phones and 10,000 tests about 30. The time
grows with the ticks as well as the tests, so 4,000 tests that ten hosts queue for one phone take
about 1.
