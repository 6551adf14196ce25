# Notes

## Open questions
None.

## Rules that must always hold
1. A test gets all of the phones that it needs, or holds none.
2. No phone runs two tests at once.
3. A phone that was interrupted, or away for more than `blip` ticks, is reset before it's lent or
   anything else runs on it.
4. A phone is withdrawn only after it fails the known good test, however many strikes it has.
5. A combination that didn't run and pass is never reported as a pass.
6. The app is blamed only for a failure that happened twice, on phones that then passed the known
   good test.
7. Shifting waiting tests to free a rare phone never costs one of them its place.
8. A pass never hides a lost run, or a failure that was put down to a bad phone: the test has a
   recorded pass on those models, or its entry names them.
9. A test that needs several phones is never put off without end by tests after it in the planning
   order. One that's held up by README.md's limit on empty places is waiting for the earlier test.
10. A phone on probation is lent to no test until it has passed all of its rounds in a row.
11. A failure in doubt never blames the app, and never allows a pass unless the combination has
    passed on the same models.

## Other rules
These add to what SPEC.md and README.md say.

### Places
- All the phones are in one rack, which never crashes. Between hosts, the first plan to arrive wins.
- A test gets an idle phone if it can, and otherwise a common model.
- A waiting test moves to idle phones that nobody has booked, if that lets it start. The rack refuses
  the move if one of them is no longer idle.
- A phone is in service unless it's unplugged or withdrawn. So a test may be booked on a suspect, or
  shifted to one, even during its probation.
- A waiting test loses all of its places, and is planned anew, if one of its phones is withdrawn or
  unplugged, however briefly, or if the host that booked it reboots or goes silent. That's no breach of
  rule 7, even if a shift put it on that phone.
- Places are left empty only for a test that's submitted, is due a run or a retry, has no place, and
  could run on the phones in service. Tests after it, from any host, leave it as many as it can use, and
  no more, until it can be booked whole. Plans made before a host knew of it may still land.
- An empty place isn't held, so a test before it in the order may fill one. A test after it moves into
  one only if it leaves another that will do, and doesn't take a place that it lacks by shifting whoever
  waits there.
- Once a waiting test that needs several phones has been shifted, tests after it in the order don't
  shift it again, or they could keep it from ever starting.

### Retries and lost runs
- A failure is retried on another phone of the same model, even a busy one, or else on a substitute,
  or else on the same phone. A test that needs several phones reuses as few of those that it failed on
  as it can.
- After a pass on a substitute, the models of each failure are tried again. If the rack has lost some
  of them, each of the others that has yet to pass is tried with substitutes for those.
- Those two rules also cover a failure that a bad phone accounts for, so a test that counts as passed
  may still be due a retry.
- Without probation, a phone's next known good test decides whether a failure is its fault, whatever
  the phone does later. A failure on a phone that vanishes before that test neither blames the app nor
  allows a pass.
- A run can be lost even if it hadn't begun. A lost run's late result is dropped.
- After a lost run, the test waits for any phone of the same model for each need, even if a substitute
  is idle, and is never shifted to a substitute. If the phones in service can't supply all of those models
  as it's planned, it goes where it would have without the loss. While it has a failure that no bad phone
  accounts for, the rules for retries decide. Otherwise the lost run is repeated before any retry.

### Phones and hosts
- A phone that's only booked is idle. One that's lent isn't, even if its run hasn't begun or its result
  is on the way, since the rack can't tell.
- A withdrawn phone never returns.
- `silence` never adapts to the network.

### Only with `probation`
- A phone's strikes are counted when its reset ends, and include a failure that a bad partner accounts
  for. A whole probation counts as one known good test, for the failure just before it.
- A phone that's unplugged on probation begins again at round 1, even if its strikes have dropped. One
  that's unplugged during a single known good test has its strikes counted again.
- A phone needn't have been on probation for its withdrawal to put failures in doubt.
- The pass that clears a failure may come before or after it, and has to match its model for each need.
  The failure then counts as one that a bad phone accounts for. Until then, it counts as one whose phone
  vanished before its known good test.
- The line of a failure in doubt ends with `withdrawn later`, cleared or not. If another of its phones
  goes on to fail that failure's own known good test, it's no longer in doubt, and has no such ending.

### The scenario, the end and the report
- A fault that names something unknown is refused, and so is a scenario with no tests.
- The simulation finishes when nothing more can be learned. It goes on while any retry could run on the
  phones in service. It waits for a phone that's unplugged and will be plugged in again, unless that phone
  is withdrawn, or every combination has passed or is an app failure. Then it doesn't wait even for a
  phone that a retry could use, or for a suspect whose known good test could take an app failure back. It
  always waits for lost hosts.
- Only a Passed entry has `no result on` lines, even at the deadline. Each gives the models in the order
  of the needs, and each list comes once, in the order in which those runs were lost or recorded.
- An untested entry that the phones in service could run says `no host is answering` if, at the
  deadline, the rack has heard from no host for more than `silence` ticks, counting from tick 0 if it
  never heard one. Otherwise it says `time ran out`. As for the timeout, a message that's repeated or
  overtaken doesn't count as hearing from a host.
