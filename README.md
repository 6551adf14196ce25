# phone-rack

When an app's test fails on a real phone, the fault may be the app's or the phone's. phone-rack
simulates a way to tell them apart. Several hosts share a rack of phones to run the tests, over a network
that loses, repeats and reorders messages. You give it the phones, the tests and some hidden faults. The
hosts and the rack never see the faults, and have to work out which failures are the app's, which are a
phone's, and what never got tested.

## A first run
A *scenario* is a JSON file. In this one, scenarios/small.json, one Pixel is broken, one test has a bug,
and another needs a model that the rack doesn't have.

```json
{
  "hosts": ["ada"],
  "phones": [
    {"name": "px1", "model": "Pixel"},
    {"name": "px2", "model": "Pixel"},
    {"name": "fold", "model": "Fold"}
  ],
  "tests": [
    {"name": "login", "needs": [["Pixel"]]},
    {"name": "split screen", "needs": [["Fold"]]},
    {"name": "tablet layout", "needs": [["iPad"]]}
  ],
  "faults": [
    {"kind": "broken", "phone": "px1"},
    {"kind": "bug", "test": "split screen"}
  ]
}
```

Build the program and run it, from the top of this project:

```sh
stet build
tmp/main scenarios/small.json
```

It prints this report:

```text
Passed (1)
  login [Pixel]:
    failed on px1 (Pixel); known good test: px1 failed
    passed on px2 (Pixel)

App failures (1)
  split screen [Fold]:
    failed on fold (Fold); known good test: fold passed
    failed on fold (Fold); known good test: fold passed

Device faults (1)
  px1 (Pixel): withdrawn, after it failed the known good test

Untested (1)
  tablet layout [iPad]: the rack doesn't have the phones for it

Finished at tick 67. The network lost 0 of 135 messages.
FAILED: 1 of 3 combinations passed.
```

After a failure, the test is retried, on another phone if there is one. Each phone of the failed run
becomes a *suspect*, which is reset and then given a *known good test*. Here px1 failed that too, so it was
*withdrawn* from use, and login wasn't blamed. The Fold passed it both times, so split screen's failures
are the app's.

Add `--trace` to print every event before the report. A scenario always gives the same result, unless you
change its luck with a seed, as in `tmp/main scenarios/bank.json --seed 7`.

## Reading the report
Each entry of `tests` is one *combination* of a test and the models that it needs. It gets one of four
verdicts.
- It has **passed** if one of its runs passed, and a bad phone accounts for each run that failed.
- It's an **app failure** if it failed twice, on phones that then passed the known good test.
- It's **inconclusive** if it has a failure that no bad phone accounts for, but too little evidence to
  blame the app. A test that fails once on a good phone and then passes is inconclusive.
- It's **untested** if it has no result except on bad phones. Its entry says why.

The **device faults** are the phones that are withdrawn or unplugged at the end. A broken phone on which
no test failed isn't found.

The program exits with 0 if every combination passed, 1 if the app failed, 3 if it didn't but something
is untested or inconclusive, and 2 if the command line or the scenario is wrong.

**A pass can hide a bug.** A run is *lost* if the rack takes its phones back with no result, as when a
phone is unplugged or a host crashes. A failure on a bad phone says no more about the app than a lost run
does. After either, the test runs again on the same models. If those can't be had, or time runs out, a pass
on another model still counts, and so does the exit code of 0. The entry then has a line for each list of
models on which the test had such a run and has no recorded pass:

    login [Fold or Pixel]:
      passed on px (Pixel)
      no result on Fold

## Writing a scenario
Only `hosts`, `phones` and `tests` are required. Times are in ticks, and chances are percentages.

```json
{
  "hosts": ["ada", "bo"],
  "phones": [{"name": "px1", "model": "Pixel"}, {"name": "fold", "model": "Fold"}],
  "tests": [
    {"name": "login", "needs": [["Pixel", "Fold"]]},
    {"name": "pay a friend", "needs": [["Pixel"], ["Fold"]], "ticks": 30, "submitted_at": 10}
  ],
  "faults": [{"kind": "broken", "phone": "fold"}],
  "network": {"loss": 20, "repeats": 10, "max_delay": 3},
  "timing": {"reset": 5, "check": 5, "silence": 30, "blip": 0},
  "probation": {"strikes": 2, "rounds": 8},
  "deadline": 100000
}
```

- `needs` has a list for each phone that a test needs at once, of the models that will do. Those are
  *substitutes* for each other. So login takes one phone of either model, and the payment takes two. To
  cover a test on two models, list it twice. A test takes 20 ticks and is submitted at tick 0, unless it
  says otherwise.
- The network is perfect by default, with a delay of one tick.
- `timing` says how long a reset and the known good test take, and how long the rack waits for a silent
  host. The simulation stops at the `deadline` if it hasn't finished by then. The defaults of both are
  those above.
- `timing.blip`, 0 or more, rides out a loose cable. An idle phone that's plugged in again at most that
  many ticks after it was unplugged can be booked and lent from that tick. Any other is reset on its return:
  one that was away for longer, or that was lent, being reset or having the known good test.
  `"from": 10, "until": 13` is 3 ticks. Faults that overlap or touch make one absence, and separate ones
  are each judged alone.
- `probation` helps to catch flaky phones, as a later section explains, and is off by default. It needs
  both `strikes`, at least 1, and `rounds`, at least 2.

| A fault's `kind` | Its fields | What happens |
|-|-|-|
| `broken` | `phone`, `chance`? or `pattern`?, `from`? | Tests fail on the phone, including the known good one |
| `bug` | `test`, `model`?, `chance`? | The test fails, on any phone or just on that model |
| `unplugged` | `phone`, `from`?, `until`? | The phone vanishes |
| `crashed` | `host`, `from`?, `until`? | The host stops its runs, and forgets everything |
| `cut_off` | `host`, `from`?, `until`? | The host carries on, but its messages are lost |

The fields marked `?` are optional. Without them, a fault strikes every time, from the start, for good.

A `pattern` such as `"FPPF"` makes a phone flaky in a way that you can replay. From `from` on, each run or
known good test that reaches its end on the phone takes the next letter, even if it began earlier, fails
anyway or has its result lost. F fails it with no chance drawn, and P leaves it to the other faults. Each
pattern goes round and round, and keeps its own place through resets and unplugging.

## How tests get their phones
A phone runs one test at a time, and has one *place* for the test that's next in line. A host *books* a
test a place on all of its phones at once, and the rack *lends* it those phones when they're all ready.

Hosts book tests in the *planning order*. Those with the fewest phones to choose from come first, going
by each test's scarcest need. Among equals, those that need the most phones come first, and the rest go as
they're listed.

If all of a test's phones are booked, waiting tests shift to substitutes to make room for it. In the
output of `tmp/main scenarios/chain.json --trace`, two of them move along a chain to free the only Fold:

       21  login [Fold or Pixel] shifts from fold to pixel
       21  balance [Pixel or Moto] shifts from pixel to moto
       21  bo books fold for split screen [Fold]

Places come free one at a time, so tests that come later in the planning order leave places empty for one
that needs several phones. There's a limit to this. If two such tests could use the same phone on their
next runs, and places are being left for the earlier one, then none are left for the later one. So a queue
of [Fold + Pixel] tests for your only Fold doesn't idle every Pixel. But a [Pixel + Pixel] test behind that
queue is booked only if there happens to be room, and later tests may take the Pixels until the queue is gone.

## Catching a flaky phone
A phone that fails now and then usually passes its one known good test, so the build takes the blame.
In scenarios/flaky.json, px1 fails every other time, which would leave both tests inconclusive. But
that scenario has `"probation": {"strikes": 2, "rounds": 4}`:

    Passed (2)
      login [Pixel]:
        failed on px1 (Pixel); known good test: px1 passed; withdrawn later: px1
        passed on px2 (Pixel)
      balance [Pixel]:
        failed on px1 (Pixel); known good test: px1 failed round 2 of 4
        passed on px2 (Pixel)

    Device faults (1)
      px1 (Pixel): withdrawn, after it failed the known good test

A phone's *strikes* are the failures that used it, less those of any combination that has also failed
without it. A suspect with at least `strikes` of them gets the known good test `rounds` times in a row,
and is withdrawn at the first that it fails. That series is its *probation*.

With probation, a withdrawn phone's earlier failures are *in doubt*, unless a bad phone already accounts
for them. They don't blame the app, so an app failure can be taken back and run again. A pass on the
same models *clears* them, as it did for login. A pass on a substitute leaves the test inconclusive.

More rounds cost time. A good phone on probation is lent to nobody for `rounds` times `timing.check`
ticks, which for 8 rounds is 40 in place of 5. Passing takes no strikes away, so a real bug that shows
on your only Fold can cost that after each failure.

And a lucky phone can still pass them all. One that fails 30% of the time passes 4 rounds about one time
in 4, and 8 rounds about one time in 17. Its failures then count against the build as before, and so do
those of a phone that never gets enough strikes.

## Limits
These can give a misleading verdict:
- A misspelled substitute goes unnoticed. `"needs": [["Flod", "Pixel"]]` is accepted, and passes on a Pixel.
- A loose cable can hide a bug. A test that loses its run on the only Fold may pass on a substitute, and it
  doesn't go back when the Fold does. The only sign is the line `no result on Fold`.
- A flaky phone that isn't caught can fail a good build, since two failures on it blame the app. A retry
  may use it again if it's the only one of its model, or if the test needs several phones.
- Two flaky phones cancel each other's strikes if the same tests fail on both, so probation catches neither.
- With probation, a phone that breaks much later takes back a real bug that was found on it.

These can leave a test without an answer at the deadline:
- A test or a retry can stay booked behind a long run, while later tests pass on other phones.
- A test that's waiting for several phones keeps its place on those that are idle, so nobody uses them.
- A host that keeps rebooting keeps its share of the tests, even if another host is idle.
- If a busy phone's cable keeps coming loose, or `silence` is shorter than the gaps between a host's
  messages, every run may be lost. The report can then say just `time ran out`, and nothing of those runs.

## How long it takes
The time grows with the ticks as well as the tests, since every host plans at every tick. These were
measured with ten hosts, and with 200 phones and 5,000 tests unless the row says otherwise.

| Scenario | Seconds |
|-|-:|
| Each test needs one phone of one model, and nothing goes wrong | 0.3 |
| There are rare models, pairs, faults and a lossy network (test/large.sh) | 6 |
| The same, with 500 phones and 10,000 tests | 45 |
| A quarter of the tests are pairs, and each need lists one to three of 12 models at random | 2 |
| The same, with tests of 10 to 50 ticks and a lossy network | 9 |
| 4,000 tests queue for the rack's only phone | 1 |
| The same, while a phone of another model is idle | 13 |
| A whole day of 86,400 ticks, even if the only Fold is broken or every test has a bug (test/day.sh) | 18 to 22 |
| Every test has a bug, and cables come loose 1,000 times in 10,000 ticks | 26 |
| Every host is cut off for good | 171 |

In the last, the hosts go on planning until the default deadline of 100,000 ticks. An earlier `deadline`
cuts that short, and with one of 1,000 it takes 2 seconds.

## How it works
- **A host** (src/host.stet) plans its share of the tests on its latest copy of the rack's *board*, which
  says who is next in line for each phone, and runs the tests that it's lent phones for. Its agenda has the
  run that each test could have now (src/agenda.stet), by the rules for retries and lost runs
  (src/retry.stet). At each tick it goes down that agenda (src/draft.stet), and looks for a chain of shifts
  that makes room for each test (src/planner.stet).
- **The rack** (src/rack.stet) takes each plan whole or not at all (src/board.stet). It lends and resets
  phones, gives suspects the known good test and takes phones back from silent hosts (src/pool.stet).
- The rack's *journal* (src/journal.stet) records each result and each lost run. It's sorted by test
  (src/casebook.stet) to decide the retries and the verdicts (src/verdicts.stet).
- Each host and the rack repeat all that they have to say at every tick (src/messages.stet), and
  src/simulation.stet runs them on the simulated network and hardware.

NOTES.md has the rules that must always hold, and the finer ones that this page leaves out.

## What's proved, and what's tested
In short, it's proved that a test gets all of its phones or none, that an interrupted phone is reset before
it's reused, that only a failed known good test withdraws a phone, and that the verdicts and the exit code
follow the evidence. Where tests are sent, that they all get their turn, and the report's wording are only
tested. `stet prove` checks the proofs, and `stet test --scripts` runs the tests.

These are proved of the rack's records, whatever it hears from hosts and phones:
- A test has all of its phones or none, both while it waits and while it runs. No phone is lent to
  two tests, no two are next in line for one, and none waits for a phone that's gone.
- A phone that's interrupted, or unplugged for more than `blip` ticks, isn't lent again until its reset
  is reported done. One that left idle and is back within `blip` ticks is ready at once.
- When a host that the rack counts as live reboots or goes silent, all of its phones are reset. That
  every host with phones is counted as live is only tested.
- The rack's timeout never takes phones from a host that it has heard from in time.
- A phone is withdrawn when its known good test is reported failed, and at no other time.
- A suspect goes on probation exactly when its reset ends with enough strikes in the journal.
- A waiting test keeps a place, whatever plans arrive, until it starts, one of its phones is
  unplugged or withdrawn, or its host reboots or goes silent. Its place may move to other phones, and
  it isn't proved ever to start. But a plan that books nobody moves it only to phones that are all ready.
- The journal only grows. It gains the result of each known good test or whole probation, the first
  result of each run that still has its phones, the loss of each lost run, and nothing else. Results
  may be ignored in a message that a newer one has overtaken, or that shows that its host rebooted.

These are proved of the orders that the rack gives its phones, in every simulation (src/wiring.stet):
- A test is lent a full set of phones, none of which is lent already, unplugged, found bad, or owed a
  reset or the known good test. A phone that was unplugged is owed a reset, unless it was idle and
  came back within `blip` ticks.
- No phone is reset while it's lent or unplugged, or when it's owed no reset. It gets the known good
  test only after a failure and then a reset, and is withdrawn only if it fails that test.
- A phone on probation is lent to no test until it has passed all of its rounds in a row. It's
  reset between them only if it's unplugged, and then it begins again.
- After each tick, the records match the orders: a phone shows as lent, being reset, having the known
  good test or withdrawn exactly when the rack has ordered that.

These are proved of the verdicts, going by the rack's whole journal:
- Every run in the journal counts, for its own combination. A failure is judged by the next known good
  test of each of its phones.
- A combination is a pass exactly when one of its runs passed, and each run that failed used a phone
  that failed its next known good test. With probation, a phone that failed a later one will do, but
  only if the combination has passed on the same models.
- No lost run is forgotten, and no failure, even one that's put down to a bad phone: its combination
  has passed on the same models, or those models are listed as having no result. That a Passed entry
  prints that list, in order, and that it holds no more, is only tested.
- The app is blamed exactly when a combination failed at least twice on phones that all passed their
  next known good test. With probation, none of those phones may have been withdrawn since.
- After a simulation, the exit code is 1 if the app is blamed, 0 if every combination is a pass, and
  otherwise 3. It's 2 instead only if printing the report failed.

The proofs don't rule out that the program crashes or never ends. The following are only tested:
- A full set has a different phone of a listed model for each need, and a run's models are those of its
  phones. Both the code and the proofs rely on `Lab.is_full_set` and `Lab.models_of` for that.
- The hardware does as it's ordered, and hosts report what really happened.
- The printed report follows the verdicts, and the trace's bookings and shifts follow the board.
- The report lists the right device faults, tells untested from inconclusive, and says why an entry is
  untested.
- A retry goes to the right phones, a failure is retried even if it's in doubt or a bad phone accounts for
  it, and a lost run is repeated on the same models.
- A scenario is read as it's written, a pattern's letters are taken in turn, and faults that overlap or
  touch make one absence.
- A sound plan is accepted, a test starts once its phones are ready, a chain is found whenever one is
  allowed, and the work gets finished.
- Places are left empty for a test that needs several phones, and later tests never put it off without
  end, within the limit above.
- A host's agenda has each test's next run, and sets aside no test that has work to do.

That a host's plan fits its own copy of the board is checked each time that it makes one.

src/audit.tests plays random scenarios, some crowded, some with broken or flaky phones, some with loose
cables and some cut short. It checks the rules against what happened on the hardware and against the hidden
faults, and works out its own strikes, rounds and verdicts to compare with the printed report.
src/main.tests holds the real command to those verdicts too, and src/end_to_end/ has its answers for each
kind of scenario. src/fairness.tests surrounds a test that needs several phones with long queues and steady
streams of others, and expects its verdict in the time of a few runs.
