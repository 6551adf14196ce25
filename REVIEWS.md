# Reviews
Of the bugs below, only bug 4 is still open.

## 2027-01-08, of 02b5889
Tried, all through the built command:
- 60,000 random scenarios with every kind of fault, blips and probation, against a separate checker
  of the trace and the report. No wrong loan, reset, withdrawal or verdict, and no panic.
- 20,000 queues and streams behind a test that needs several phones. One of them showed bug 2.
- Odd names, extreme numbers, nulls, misspelled and repeated keys, files that are cut short or
  doubled, and a full disk. Nothing wrong.
- Large racks with long outages, and the gaps that README.md and NOTES.md name.

### Bugs, worst first
**1. A broken partner hides a bug on a good phone, and the build passes.**
```json
{"hosts": ["ada"],
 "phones": [{"name": "fold", "model": "Fold"}, {"name": "px", "model": "Pixel"},
            {"name": "ip1", "model": "iPhone"}, {"name": "ip2", "model": "iPhone"}],
 "tests": [{"name": "pay", "needs": [["Fold", "Pixel"], ["iPhone"]]}],
 "faults": [{"kind": "bug", "test": "pay", "model": "Fold"}, {"kind": "broken", "phone": "ip1"}]}
```
- Right: FAILED, exit 1, as it is when ip1 isn't broken. NOTES.md says "After a pass on a substitute,
  the models of each failure are tried again", and fold and ip2 are good and free.
- Got: PASSED, exit 0. pay fails on fold + ip1 and passes on px + ip2. It never runs on the Fold
  again, and no line says that the Fold has no result.
- That verdict does follow README.md's rule for those two runs. If the owner means the retry to leave
  out a failure that a bad partner accounts for, NOTES.md has to say so.

**2. A steady stream of later tests keeps a pair from ever starting, though it has a place.**
```python
import json
print(json.dumps({"hosts": ["ada"], "deadline": 2000,
  "phones": [{"name": "fold", "model": "Fold"},
             {"name": "px1", "model": "Pixel"}, {"name": "px2", "model": "Pixel"}],
  "tests": [{"name": "pay", "needs": [["Fold"], ["Pixel"]], "submitted_at": 35}]
    + [{"name": "login", "needs": [["Pixel"]], "ticks": 17, "submitted_at": 10 * i}
       for i in range(1, 201)]}))
```
- Right: pay starts within a few runs, and passes. It's first in the planning order, so rule 9 covers
  it. With logins of 16 or 18 ticks, it starts at tick 42 or 52.
- Got: `pay [Fold + Pixel]: time ran out`, after 196 shifts between px1 and px2, with no faults and a
  perfect network. With the default deadline it starts only when the stream ends: at tick 2,013, or
  at 90,013 with 9,000 logins.

**3. Later tests starve a pair for as long as pairs are queued for other phones.**
```python
import json
print(json.dumps({"hosts": ["ada"], "deadline": 2000,
  "phones": [{"name": "fold", "model": "Fold"}, {"name": "ip", "model": "iPhone"},
             {"name": "px1", "model": "Pixel"}, {"name": "px2", "model": "Pixel"}],
  "tests": [{"name": "approve", "needs": [["Pixel"], ["Pixel"]], "submitted_at": 5},
            {"name": "warm up", "needs": [["Pixel"]], "ticks": 10}]
    + [{"name": "pay", "needs": [["Fold"], ["iPhone"]]}] * 100
    + [{"name": "login", "needs": [["Pixel"]]}] * 200}))
```
- Right: approve starts within a few runs, by rule 9. Every other test that uses a Pixel comes after
  it in the order. It starts at tick 48 without the payments, and at 16 without the logins.
- Got: `approve [Pixel + Pixel]: time ran out`. With the default deadline it starts at tick 2,194, or
  at 87,994 if both queues are 40 times as long.
- NOTES.md also says that places are left empty for one test at a time. Here that conflicts with
  rule 9, so the owner has to say which gives way.

**4. An outage that cuts off every host takes minutes to simulate.**
```python
import json
hosts = [f"h{i}" for i in range(10)]
print(json.dumps({"hosts": hosts,
  "phones": [{"name": f"p{i}", "model": f"m{i % 10}"} for i in range(200)],
  "tests": [{"name": f"t{i}", "needs": [[f"m{i % 10}"]]} for i in range(5000)],
  "faults": [{"kind": "cut_off", "host": host, "from": 92} for host in hosts]}))
```
- Right: seconds, since no message gets through for all but the first 92 of its 100,000 ticks. With
  `crashed` in place of `cut_off`, it reaches the same deadline with as many passes in 1 s.
- Got: 91 s, twice. With 500 phones and 10,000 tests, I stopped it at 400 s.

### For the owner to decide
These follow the written rules, but could hurt. Unless it says otherwise, each has one host, a Fold
and a Pixel, listed in that order.
- **A loose cable can turn a bug into exit 0.** login [Fold or Pixel] has a bug on the Fold, which is
  unplugged from 10 until 12. login moves to the Pixel and the build passes, with `no result on Fold`,
  though the Fold is ready again at 17. Should it go back to the Fold, or exit with 3?
- **A deadline can turn a bug into exit 0.** The same login and bug, with two Folds, a `check` of 30,
  the first Fold broken and the second unplugged until 30. It's FAILED at tick 165. With a deadline of
  65 it's PASSED, and the entry doesn't mention the retry that's running on the second Fold.
- **A misspelled substitute goes unnoticed.** `"needs": [["Flod", "Pixel"]]` is accepted and passes on
  the Pixel, where a fault that names an unknown model is refused.
- **A flaky phone can fail a good build.** With no probation, a Fold with the pattern `FP` makes
  login [Fold or Pixel] an app failure, though it passed on the Pixel.
- **With probation, a phone that breaks much later takes a real bug back.** login [Fold] fails twice
  early on, and the Fold passes 8 rounds. It breaks at tick 900, and another test finds that out. The
  bug becomes inconclusive, and the exit code 3.
- **`blip` doesn't help a busy phone** (the open question in NOTES.md). With a `blip` of 3 and resets
  of 60, a two-tick drop every 50 ticks from tick 10 keeps login [Fold] untested for as long as it goes on.
- **A waiting pair keeps an idle phone from others.** A 1,000-tick test has the Fold, and a
  [Fold + Pixel] test waits for it. A later 20-tick Pixel test is still untested at a deadline of 900.
- **Too short a `silence` reads as too short a deadline.** A 2,000-tick test at 90% loss says
  `time ran out` after 100,000 ticks, and nothing of its lost runs.
- **README.md's timings are the good cases.** Its 4,000 tests for one phone take 18 s, not 1, if the
  rack also has an idle phone of another model. 2,000 blips take a quiet run of 90,000 ticks on 200
  phones from 3 s to 22.

## 2027-01-08, a second review, of ed1fe40
The code is the same, so bugs 1 to 4 still stand. Tried, all through the built command:
- 80,000 random scenarios against a separate checker of where retries go, and of whether the simulation
  ends with something still to learn. They showed bugs 1 and 5, but no panic, and no early or late end.
  In at most 168, a retry missed a better phone after phones had come or gone. I didn't count those as bugs.
- Rule 13: 14,112 of those, with no `blip`, give the same trace and report as a build of 7ce325a.
- 8,000 long queues behind a test with a bug, which has to get its retries too, with up to five hosts,
  lossy networks and lost phones. No pair was starved.
- 33 large racks, with long delays, 100 hosts, late tests, a lost rare model or a bug in every test.
- The 24 given cases, extreme seeds, wrong and repeated flags, links, pipes, a folder and a byte order
  mark. Nothing wrong.

### Bugs, worst first
**5. A failure on a broken phone is retried on a substitute though its model has another phone, and a
bad build passes.**
```json
{"hosts": ["ada"],
 "phones": [{"name": "fold1", "model": "Fold"}, {"name": "fold2", "model": "Fold"},
            {"name": "px1", "model": "Pixel"}, {"name": "px2", "model": "Pixel"}],
 "tests": [{"name": "login", "needs": [["Fold", "Pixel"]]},
           {"name": "split", "needs": [["Fold"]], "submitted_at": 20},
           {"name": "unfold", "needs": [["Fold"]], "submitted_at": 20},
           {"name": "rotate", "needs": [["Fold"]], "submitted_at": 20}],
 "faults": [{"kind": "bug", "test": "login", "model": "Fold"}, {"kind": "broken", "phone": "fold1"}]}
```
- Right: FAILED, exit 1, as it is without the three other tests. NOTES.md says "A failure is retried on
  another phone of the same model, or else on a substitute", and fold2 is good and in service throughout.
- Got: PASSED, exit 0. login fails on fold1 and passes on px1. It never runs on fold2, and no line says
  that the Fold has no result.
- fold2 needn't be busy. With login alone, `"network": {"loss": 50, "max_delay": 3}` and `--seed 61`, it
  stays idle and the build passes. With README.md's sample network, and a `reset` and `check` of 1, 50 of
  the seeds from 1 to 200 give PASSED, and the rest FAILED.
- This is close to bug 1, but needs no pair, and breaks a different rule. If an excused failure is meant
  to be retried anywhere, NOTES.md has to say so.

**6. A day of tests takes two minutes to simulate if the only Fold is broken.**
```python
import json
def needs(i):
  if i % 10: return [[f"m{i % 10}"]]
  return [[f"m{i // 10 % 10}", f"m{i // 100 % 10}"], ["Fold"]]
print(json.dumps({"hosts": [f"h{i}" for i in range(10)],
  "phones": [{"name": f"p{i}", "model": f"m{i % 10}" if i else "Fold"} for i in range(200)],
  "tests": [{"name": f"t{i}", "needs": needs(i), "submitted_at": 17 * i} for i in range(5000)],
  "faults": [{"kind": "broken", "phone": "p0"}]}))
```
- Right: about the 18 s that it takes without the fault, which has the same 85,006 ticks, as many
  messages, and more runs.
- Got: the right verdicts, after 123 s. Unlike bug 4, it needs no lost host.
- A bad build is slow too. On 200 phones, 5,000 one-phone tests, of which the last is submitted at tick
  86,400, take 10 s if they pass, and 108 s if each has a bug.

### For the owner to decide
These follow the written rules, but could hurt. Unless it says otherwise, each has one host and two Pixels.
- **Two flaky phones cancel each other's strikes, so probation catches neither.** Of three Pixels, the
  first two have the pattern `FP`. With `strikes` 2 and `rounds` 8, 20 good tests submitted 100 ticks apart
  are all app failures. No phone goes on probation or is a device fault, and the third is never used.
- **A pair's retry can reuse the flaky phone, and fail a good build.** pay [Pixel + Pixel] has three
  Pixels, and px1 has the pattern `FP`. It fails on px1 + px2 and on px3 + px1, and never tries px2 + px3.
- **A host that keeps rebooting keeps its tests.** Of the hosts ada and bo, ada crashes for 5 ticks in
  every 90. A 100-tick test is untested at a deadline of 5,000, with bo idle, and the report says only
  `time ran out`. With bo listed first, it's over at tick 105.
- **A test stays booked behind a long run while later ones go by.** List a 1,990-tick test, login, balance
  and 100 more. At a deadline of 2,000, balance is untested, though 89 tests after it have passed on px2.
- **So does a retry, with its own phone idle.** With a 1,000-tick test on px1, login's bug shows on px2 at
  tick 24. At a deadline of 900 it's inconclusive, exit 3, and the entry doesn't say that a retry is waiting.
