# Reviews

## 2027-01-08, of 02b5889
Tried, all through the built command:
- 60,000 random scenarios with every kind of fault, blips and probation, against a separate checker
  of the trace and the report. No wrong loan, reset, withdrawal or verdict, and no panic.
- 20,000 queues and streams behind a test that needs several phones. One of them showed bug 2.
- Odd names, extreme numbers, nulls, misspelled and repeated keys, files that are cut short or
  doubled, and a full disk. Nothing wrong.
- Large racks with long outages, and the gaps that README.md and NOTES.md name.

### Bugs, worst first
**1. A broken partner hides a bug on a good phone, and the build passes.**
```json
{"hosts": ["ada"],
 "phones": [{"name": "fold", "model": "Fold"}, {"name": "px", "model": "Pixel"},
            {"name": "ip1", "model": "iPhone"}, {"name": "ip2", "model": "iPhone"}],
 "tests": [{"name": "pay", "needs": [["Fold", "Pixel"], ["iPhone"]]}],
 "faults": [{"kind": "bug", "test": "pay", "model": "Fold"}, {"kind": "broken", "phone": "ip1"}]}
```
- Right: FAILED, exit 1, as it is when ip1 isn't broken. NOTES.md says "After a pass on a substitute,
  the models of each failure are tried again", and fold and ip2 are good and free.
- Got: PASSED, exit 0. pay fails on fold + ip1 and passes on px + ip2. It never runs on the Fold
  again, and no line says that the Fold has no result.
- That verdict does follow README.md's rule for those two runs. If the owner means the retry to leave
  out a failure that a bad partner accounts for, NOTES.md has to say so.

**2. A steady stream of later tests keeps a pair from ever starting, though it has a place.**
```python
import json
print(json.dumps({"hosts": ["ada"], "deadline": 2000,
  "phones": [{"name": "fold", "model": "Fold"},
             {"name": "px1", "model": "Pixel"}, {"name": "px2", "model": "Pixel"}],
  "tests": [{"name": "pay", "needs": [["Fold"], ["Pixel"]], "submitted_at": 35}]
    + [{"name": "login", "needs": [["Pixel"]], "ticks": 17, "submitted_at": 10 * i}
       for i in range(1, 201)]}))
```
- Right: pay starts within a few runs, and passes. It's first in the planning order, so rule 9 covers
  it. With logins of 16 or 18 ticks, it starts at tick 42 or 52.
- Got: `pay [Fold + Pixel]: time ran out`, after 196 shifts between px1 and px2, with no faults and a
  perfect network. With the default deadline it starts only when the stream ends: at tick 2,013, or
  at 90,013 with 9,000 logins.

**3. Later tests starve a pair for as long as pairs are queued for other phones.**
```python
import json
print(json.dumps({"hosts": ["ada"], "deadline": 2000,
  "phones": [{"name": "fold", "model": "Fold"}, {"name": "ip", "model": "iPhone"},
             {"name": "px1", "model": "Pixel"}, {"name": "px2", "model": "Pixel"}],
  "tests": [{"name": "approve", "needs": [["Pixel"], ["Pixel"]], "submitted_at": 5},
            {"name": "warm up", "needs": [["Pixel"]], "ticks": 10}]
    + [{"name": "pay", "needs": [["Fold"], ["iPhone"]]}] * 100
    + [{"name": "login", "needs": [["Pixel"]]}] * 200}))
```
- Right: approve starts within a few runs, by rule 9. Every other test that uses a Pixel comes after
  it in the order. It starts at tick 48 without the payments, and at 16 without the logins.
- Got: `approve [Pixel + Pixel]: time ran out`. With the default deadline it starts at tick 2,194, or
  at 87,994 if both queues are 40 times as long.
- NOTES.md also says that places are left empty for one test at a time. Here that conflicts with
  rule 9, so the owner has to say which gives way.

**4. An outage that cuts off every host takes minutes to simulate.**
```python
import json
hosts = [f"h{i}" for i in range(10)]
print(json.dumps({"hosts": hosts,
  "phones": [{"name": f"p{i}", "model": f"m{i % 10}"} for i in range(200)],
  "tests": [{"name": f"t{i}", "needs": [[f"m{i % 10}"]]} for i in range(5000)],
  "faults": [{"kind": "cut_off", "host": host, "from": 92} for host in hosts]}))
```
- Right: seconds, since no message gets through for all but the first 92 of its 100,000 ticks. With
  `crashed` in place of `cut_off`, it reaches the same deadline with as many passes in 1 s.
- Got: 91 s, twice. With 500 phones and 10,000 tests, I stopped it at 400 s.

### For the owner to decide
These follow the written rules, but could hurt. Unless it says otherwise, each has one host, a Fold
and a Pixel, listed in that order.
- **A loose cable can turn a bug into exit 0.** login [Fold or Pixel] has a bug on the Fold, which is
  unplugged from 10 until 12. login moves to the Pixel and the build passes, with `no result on Fold`,
  though the Fold is ready again at 17. Should it go back to the Fold, or exit with 3?
- **A deadline can turn a bug into exit 0.** The same login and bug, with two Folds, a `check` of 30,
  the first Fold broken and the second unplugged until 30. It's FAILED at tick 165. With a deadline of
  65 it's PASSED, and the entry doesn't mention the retry that's running on the second Fold.
- **A misspelled substitute goes unnoticed.** `"needs": [["Flod", "Pixel"]]` is accepted and passes on
  the Pixel, where a fault that names an unknown model is refused.
- **A flaky phone can fail a good build.** With no probation, a Fold with the pattern `FP` makes
  login [Fold or Pixel] an app failure, though it passed on the Pixel.
- **With probation, a phone that breaks much later takes a real bug back.** login [Fold] fails twice
  early on, and the Fold passes 8 rounds. It breaks at tick 900, and another test finds that out. The
  bug becomes inconclusive, and the exit code 3.
- **`blip` doesn't help a busy phone** (the open question in NOTES.md). With a `blip` of 3 and resets
  of 60, a two-tick drop every 50 ticks from tick 10 keeps login [Fold] untested for as long as it goes on.
- **A waiting pair keeps an idle phone from others.** A 1,000-tick test has the Fold, and a
  [Fold + Pixel] test waits for it. A later 20-tick Pixel test is still untested at a deadline of 900.
- **Too short a `silence` reads as too short a deadline.** A 2,000-tick test at 90% loss says
  `time ran out` after 100,000 ticks, and nothing of its lost runs.
- **README.md's timings are the good cases.** Its 4,000 tests for one phone take 18 s, not 1, if the
  rack also has an idle phone of another model. 2,000 blips take a quiet run of 90,000 ticks on 200
  phones from 3 s to 22.
