# phone-rack

Simulates hosts that share a rack of phones to test an app, over a network that loses, repeats and
reorders messages. You give it phones, tests and hidden faults. The nodes never see the faults, and
have to work out which failures are the app's, which are a phone's, and what never got tested.

    stet build
    tmp/main scenarios/bank.json            # the report
    tmp/main scenarios/bank.json --seed 7   # the same rack, with different luck
    tmp/main scenarios/chain.json --trace   # every event, and then the report

In the last, two waiting tests move along a chain of substitutes to free the only Fold:

       21  login [Fold or Pixel] shifts from fold to pixel
       21  balance [Pixel or Moto] shifts from pixel to moto
       21  bo books fold for split screen [Fold]

It exits with 0 if every combination passed, 1 if the app failed, 3 if it didn't but something is
untested or inconclusive, and 2 if the command line or the scenario is wrong.

A pass can hide a bug. A run is *lost* if the rack takes its phones back with no result, and a failure
that a bad phone accounts for says no more about the app. After either, the test runs again on the same
models. If those can't be had, or time runs out, a pass on a substitute still counts, and so does the
exit code of 0, though the first run may have met a bug. The entry says so, with a line for each list of
models on which the test had such a run and has no recorded pass:

    login [Fold or Pixel]:
      passed on px (Pixel)
      no result on Fold

## Tests that need several phones
Phones come free one at a time, so tests that come later in the planning order leave places empty for one
that needs several. There's a limit: no places are left for a test that could use a phone that an earlier
one, which has places left for it, could use too. So a queue of [Fold + Pixel] tests for your only Fold
doesn't idle every Pixel. But a [Pixel + Pixel] test behind that queue waits its turn, and later tests may
take the Pixels until the queue is gone.

## Catching a flaky phone
A phone that fails now and then usually passes its one known good test, so the build takes the blame.
In scenarios/flaky.json, px1 fails every other time, which would leave both tests inconclusive. But
that scenario has `"probation": {"strikes": 2, "rounds": 4}`:

    Passed (2)
      login [Pixel]:
        failed on px1 (Pixel); known good test: px1 passed; withdrawn later: px1
        passed on px2 (Pixel)
      balance [Pixel]:
        failed on px1 (Pixel); known good test: px1 failed round 2 of 4
        passed on px2 (Pixel)

    Device faults (1)
      px1 (Pixel): withdrawn, after it failed the known good test

A phone's *strikes* are the failures that used it, less those of any combination that has also failed
without it. A suspect with at least `strikes` of them gets the known good test `rounds` times in a row,
and is withdrawn at the first that it fails.

With probation, a withdrawn phone's earlier failures are *in doubt*, unless a bad phone already accounts
for them. They don't blame the app, so an app failure can be taken back and run again. A pass on the
same models *clears* them, as it did for login. A pass on a substitute leaves the test inconclusive.

More rounds cost time. A good phone on probation is lent to nobody for `rounds` times `timing.check`
ticks, which for 8 rounds is 40 in place of 5. Passing takes no strikes away, so a real bug that shows
on your only Fold can cost that after each failure.

And a lucky phone can still pass them all. One that fails 30% of the time passes 4 rounds about one time
in 4, and 8 rounds about one time in 17. Its failures then count against the build as before, and so do
those of a phone that never gets enough strikes.

## A scenario
```json
{
  "hosts": ["ada", "bo"],
  "phones": [{"name": "px1", "model": "Pixel"}, {"name": "fold", "model": "Fold"}],
  "tests": [
    {"name": "login", "needs": [["Pixel", "Fold"]]},
    {"name": "pay a friend", "needs": [["Pixel"], ["Fold"]], "ticks": 30, "submitted_at": 10}
  ],
  "faults": [{"kind": "broken", "phone": "fold"}],
  "network": {"loss": 20, "repeats": 10, "max_delay": 3},
  "timing": {"reset": 5, "check": 5, "silence": 30, "blip": 0},
  "probation": {"strikes": 2, "rounds": 8},
  "deadline": 100000
}
```
Only `hosts`, `phones` and `tests` are required. Times are in ticks, and chances are percentages.
- Each entry of `tests` is one *combination* to cover. `needs` has a list for each phone that it needs
  at once, of the models that will do. So login takes one phone of either model, and the payment takes
  two. To cover a test on two models, list it twice. A test takes 20 ticks unless it says otherwise.
- The network is perfect by default, with a delay of one tick.
- `timing` is how long a reset and the known good test take, and how long the rack waits for a silent
  host. Its defaults, and the deadline's, are those above.
- `timing.blip`, 0 or more, rides out a loose cable. An idle phone that's plugged in again at most that
  many ticks after it was unplugged goes straight back into service. Any other is reset on its return:
  one that was away for longer, or that was lent, being reset or having the known good test.
  `"from": 10, "until": 13` is 3 ticks. Faults that overlap or touch make one absence, and separate ones
  are each judged alone. However short the absence, a test that was waiting for the phone loses its place.
- There's no `probation` by default. It needs both `strikes`, at least 1, and `rounds`, at least 2.

| A fault's `kind` | Its fields | What happens |
|-|-|-|
| `broken` | `phone`, `chance`? or `pattern`?, `from`? | Tests fail on the phone, including the known good one |
| `bug` | `test`, `model`?, `chance`? | The test fails, on any phone or just on that model |
| `unplugged` | `phone`, `from`?, `until`? | The phone vanishes |
| `crashed` | `host`, `from`?, `until`? | The host stops its runs, and forgets everything |
| `cut_off` | `host`, `from`?, `until`? | The host carries on, but its messages are lost |

Without those marked `?`, a fault strikes every time, from the start, for good.

A `pattern` such as `"FPPF"` makes a phone flaky in a way that you can replay. From `from` on, each run
or known good test that reaches its end on the phone takes the next letter, going round and round. F
fails it, and P leaves it to the other faults.

## How it works
- **A host** (src/host.stet) plans its share of the tests on its latest copy of the rack's board,
  which says who is next in line for each phone. If a test's phones are all booked, it finds a chain of
  waiting tests that can shift to substitutes (src/planner.stet). It leaves places empty for tests
  that need several phones, whichever host's they are. It runs the tests that it's given phones for,
  retries failures elsewhere, and repeats lost runs on the same models (src/retry.stet). It sets aside
  the tests that are finished or can't run, until there's news that bears on them (src/agenda.stet).
- **The rack** (src/rack.stet) takes each plan whole or not at all (src/board.stet), and lends a test
  its phones when all of them are ready (src/pool.stet). It resets phones, gives suspects the known
  good test and takes phones back from silent hosts. Its journal of results is the evidence for the
  retries and the report (src/casebook.stet).
- Each node repeats all that it has to say at every tick (src/messages.stet), and
  src/simulation.stet runs them on the simulated network and hardware.

## What's proved, and what's tested
Proved of the rack's records, whatever it hears from hosts and phones:
- A test has all of its phones or none, both while it waits and while it runs. No phone is lent to
  two tests, no two are next in line for one, and none waits for a phone that's gone.
- A phone that's interrupted, or unplugged for more than `blip` ticks, isn't lent again until its reset
  is reported done. One that left idle and is back within `blip` ticks is ready at once.
- When a host that the rack counts as live reboots or goes silent, all of its phones are reset. That
  every host with phones is counted as live is only tested.
- The rack's timeout never takes phones from a host that it has heard from in time.
- A phone is withdrawn when its known good test is reported failed, and at no other time.
- A suspect goes on probation exactly when its reset ends with enough strikes in the journal.
- A waiting test keeps a place, whatever plans arrive, until it starts, one of its phones is
  unplugged or withdrawn, or its host reboots or goes silent. Its place may move to other phones, and
  it isn't proved ever to start. But a plan that books nobody moves it only to phones that are all ready.
- The journal only grows. It gains the result of each known good test or whole probation, the first
  result of each run that still has its phones, the loss of each lost run, and nothing else. Results
  may be ignored in a message that a newer one has overtaken, or that shows that its host rebooted.

Proved of the orders that the rack gives its phones, in every simulation (src/wiring.stet):
- A test is lent a full set of phones, none of which is lent already, unplugged, found bad, or owed a
  reset or the known good test. A phone that was unplugged is owed a reset, unless it was idle and
  came back within `blip` ticks.
- No phone is reset while it's lent or unplugged, or when it's owed no reset. It gets the known good
  test only after a failure and then a reset, and is withdrawn only if it fails that test.
- A phone on probation is lent to no test until it has passed all of its rounds in a row. It's
  reset between them only if it's unplugged, and then it begins again.
- After each tick, the records match the orders: a phone shows as lent, being reset, having the known
  good test or withdrawn exactly when the rack has ordered that.

Proved of the verdicts, going by the rack's whole journal:
- Every run in the journal counts, for its own combination. A failure is judged by the next known good
  test of each of its phones.
- A combination is a pass exactly when one of its runs passed, and each run that failed used a phone
  that failed its next known good test. With probation, a phone that failed a later one will do, but
  only if the combination has passed on the same models.
- No lost run is forgotten, and no failure, even one that's put down to a bad phone: its combination
  has passed on the same models, or those models are listed as having no result. That a Passed entry
  prints that list, in order, and that it holds no more, is only tested.
- The app is blamed exactly when a combination failed at least twice on phones that all passed their
  next known good test. With probation, none of those phones may have been withdrawn since.
- After a simulation, the exit code is 1 if the app is blamed, 0 if every combination is a pass, and
  otherwise 3. It's 2 instead only if printing the report failed.

The proofs don't rule out that the program crashes or never ends. These are only tested:
- which phones make a full set for a test, and which models a run used (`Lab.is_full_set` and
  `Lab.models_of`, which both the code and the proofs rely on)
- that the hardware does as it's ordered, and that hosts report what really happened
- that the printed report follows the verdicts, and the trace's bookings and shifts follow the board
- the report's device faults, whether an entry is untested or inconclusive, and why it's untested
- where retries go, that a failure is retried even if it's in doubt or a bad phone accounts for it, and
  that a lost run is repeated on the same models
- that a scenario is read as it's written, that a pattern's letters are taken in turn, and that faults
  that overlap or touch make one absence
- that a sound plan is accepted, that a test starts once its phones are ready, that a chain is found
  whenever one is allowed (against brute force), and that the work gets finished
- that places are left empty for a test that needs several phones, and that later tests never put it off
  without end, within the limit above
- that a host sets aside no test that has work to do

That a planner's plan fits its own board is checked at run time.

src/audit.tests plays random scenarios, some crowded, some with broken or flaky phones, some with loose
cables and some cut short, and checks the rules in NOTES.md against what happened on the hardware and
against the hidden faults. It follows who holds each place and where a test goes after a failure or a lost
run, and works out its own strikes, rounds and verdicts from the timeline to compare with the printed
report. src/main.tests holds the real command's report and exit code to those verdicts too.
src/fairness.tests puts long queues and steady streams of later tests behind one that needs several
phones, and queues for other phones ahead of it. It has to get its verdict in the time of a few runs.

200 phones and 5,000 tests take about 4 seconds, and 500 phones and 10,000 tests about 30. The time
grows with the ticks as well as the tests, so 4,000 tests that ten hosts queue for one phone take
about 1. A whole day of 86,400 ticks for those 200 phones and 5,000 tests takes 5 to 15 seconds, even if
the only Fold is broken or every test has a bug (test/day.sh). An outage that cuts off every host is still
slow to simulate (REVIEWS.md, bug 4).
