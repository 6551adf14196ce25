# Notes

## Open questions
None.

## Rules that must always hold
1. A test gets all of the phones that it needs, or holds none.
2. No phone runs two tests at once.
3. A phone that was interrupted is reset before anything else runs on it.
4. A phone is withdrawn only after it fails the known good test, however many strikes it has.
5. A combination that didn't run and pass is never reported as a pass.
6. The app is blamed only for a failure that happened twice, on phones that then passed the known
   good test.
7. Shifting waiting tests to free a rare phone never costs one of them its place.
8. A pass never hides a lost run, or a failure that was put down to a bad phone: the test has a
   recorded pass on those models, or its entry names them.
9. A test that needs several phones is never put off without end by tests after it in the planning
   order.
10. A phone on probation is lent to no test until it has passed all of its rounds in a row.
11. A failure in doubt never blames the app, and never allows a pass unless the combination has
    passed on the same models.
12. A phone that was away for more than `blip` ticks is reset before it's lent.

## Other rules
- All the phones are in one rack, which is a node of its own. The hosts plan, and the rack accepts or
  refuses each plan whole. Hosts may crash. The rack doesn't.
- A phone has at most one test running and one next in line. A waiting pair keeps its place on a
  phone that's idle.
- The planning order is fewest phones to choose from, then most phones needed, then as listed.
  Between hosts, the first plan to arrive wins. A test gets an idle phone if it can, and otherwise a
  common model.
- Going down the order, places are left empty for every submitted test that needs several phones, is
  due a run or a retry, has no place, and could run on the phones in service. Tests after it, from any
  host, leave it as many as it can use, and no more, until it can be booked whole. Plans made before a
  host knew of it may still land.
- The exception is a test that could use a phone that a test already chosen could use, going by the
  phones in service that their next runs would accept. It waits its turn, though it's booked if there's
  room. That counts as waiting for the earlier test, and not as a breach of rule 9.
- An empty place isn't held. The test is booked for all of its phones at once, and takes no waiting
  test's place. A test before it in the order may fill one.
- A test after it doesn't take a place that it lacks by shifting whoever waits there, and moves into
  one of its empty places only if it leaves another that will do.
- Once a waiting test that needs several phones has been shifted, tests after it in the order don't
  shift it again, or they could keep it from ever starting.
- A waiting test moves to idle phones that nobody has booked, if that lets it start. The rack refuses
  the move if one of them is no longer idle.
- A waiting test may be shifted to a suspect, which is still in service. If that phone is then
  withdrawn, the test loses its place. That counts as losing a phone, and not as a breach of rule 7.
- A waiting test that loses one phone loses its place on the others, and is planned anew.
- The tests that a host booked lose their places if it reboots or goes silent, and are planned anew.
- A failure is retried on another phone of the same model, even a busy one, or else on a substitute,
  or else on the same phone. A test that needs several phones reuses as few of those that it failed on
  as it can.
- After a pass on a substitute, the models of each failure are tried again. If the rack has lost some
  of them, each of the others that has yet to pass is tried with substitutes for those.
- Those two rules also cover a failure that a bad phone accounts for, so a test that counts as passed
  may still be due a retry. Such a failure never blames the app or prevents a pass.
- Every phone of a failed run is reset, and then gets the known good test. Without probation, that
  one result decides whether the failure is the phone's, whatever the phone does later.
- A test that fails once on a good phone, and then passes, is inconclusive. It's reported apart, and
  isn't a pass.
- Two failures on the same phone blame the app, if it passed the known good test after each and
  neither is in doubt. So a phone that fails now and then, and isn't caught, can be mistaken for an
  app failure.
- A failure on a phone that vanishes before its known good test neither blames the app nor allows a
  pass.
- A run is lost when the rack takes its phones back with no result, whatever the cause, and even if
  it hadn't begun. Its late result is dropped, and the test runs again.
- After a lost run, the test next runs on the same model for each need. It waits for any phone of
  that model, even if a substitute is idle, and is never shifted to a substitute. If the phones in
  service can't supply all of those models as it's planned, it goes where it would have without the
  loss. While it has a failure that no bad phone accounts for, the rules for retries decide. Otherwise
  the lost run is repeated before any retry.
- Only a Passed entry has `no result on` lines, even at the deadline. Each gives the models in the order
  of the needs, and each list comes once, in the order in which those runs were lost or recorded.
- `silence` is the user's to set, and never adapts. One that's shorter than the gaps between a host's
  messages leaves tests untested.
- A phone that was idle when it was unplugged, and is back within `blip` ticks, can be booked and lent
  from that tick, with no reset. Any other is reset on its return, however short its absence. A
  withdrawn phone never returns.
- A phone is idle unless it's lent, being reset or having the known good test. One that's only booked
  is idle. One that's lent isn't, even if its run hasn't begun or its result is on the way, since the
  rack can't tell.
- The report's device faults are the phones that are withdrawn or unplugged at the end. A broken
  phone on which no test failed isn't found.
- From its `from` on, a `pattern` gives its next letter to each run or known good test that ends on
  its phone, even one that began earlier, fails anyway or has its result lost. An interrupted one takes
  none. Each pattern keeps its own place, through resets and unplugging. After an F, no chance is drawn.
- A test that the rack lacks the phones for is untested. A fault that names something
  unknown is refused, and so is a scenario with no tests.
- The simulation ends at the deadline, or when nothing more can be learned. It goes on while any retry
  could run on the phones in service. It waits for a phone that's unplugged and will be plugged in
  again, unless that phone is withdrawn, or every combination has passed or is an app failure. Then it
  doesn't wait even for a phone that a retry could use, or for a suspect whose known good test could
  take an app failure back. It always waits for lost hosts.
- An untested entry that the phones in service could run says `no host is answering` if, at the
  deadline, the rack has heard from no host for more than `silence` ticks, counting from tick 0 if it
  never heard one. Otherwise it says `time ran out`. As for the timeout, a message that's repeated or
  overtaken doesn't count as hearing from a host.

### Only with `probation`
- A phone's strikes are the recorded failures that used it, less those of any combination that has
  also had a recorded failure without it. A failure that a bad partner accounts for still counts, and
  passing a probation takes none away.
- A suspect with at least `strikes` strikes when its reset ends goes on probation. It gets the known
  good test `rounds` times, back to back, and is withdrawn at the first that it fails. The series is
  that failure's known good test. Meanwhile the phone can be booked.
- A phone that's unplugged on probation is reset on its return, and begins again at round 1, even if
  its strikes have dropped. One that's unplugged during a single known good test has its strikes
  counted again.
- A failure is in doubt if no bad phone accounts for it, but one of its phones has since been
  withdrawn, on probation or not. So an app failure can be taken back, and the test runs again.
- A failure in doubt is cleared by a recorded pass of its combination, earlier or later, on the same
  model for each need. It then counts as one that a bad phone accounts for. Until then, it counts as
  one whose phone vanished before its known good test.
- The line of a failure in doubt ends with `withdrawn later`, cleared or not. If another of its phones
  goes on to fail that failure's own known good test, it's no longer in doubt, and has no such ending.
