import ./board { Board, Booking, Plan, usual_slots }
import ./journal { Fact }
import ./phone { State }
import ./samples { lab_of }

const small_lab = lab_of("fold pixel pixel", ["pixel", "fold|pixel", "fold"])
const lease = Lease { job: 0, host: 0, phones: [1], granted_at: 1 }

fn news(
  taken_at: Tick,
  leases: [Lease] = [],
  facts: [Fact] = [],
  live_hosts: [HostId] = [0],
  board: Board = Board.new(),
) -> Update {
  snapshot = Snapshot {
    taken_at,
    live_hosts,
    states: small_lab.phones.map(_ => State.ready),
    board,
    leases: Map.of(leases, each_lease => (each_lease.job, each_lease)),
  }

  Update { host: 0, booted_at: 0, snapshot: Frozen.of(snapshot), first_fact: 0, facts }
}

fn Host.asks_for(self, lab: Lab, now: Tick) -> Text {
  bookings = @request(lab, now).plans.filter_map(plan => plan.newcomer)
  bookings.map(booking => "{booking.job} on {booking.phones}").join(", ")
}

test "a host plans its share of the jobs, hardest first" {
  var host = Host(small_lab, 0, 0)
  expect host.asks_for(small_lab, 0) == ""
  _ = host.receive(small_lab, news(1, live_hosts: [0, 1]))
  expect host.asks_for(small_lab, 1) == "2 on [0], 0 on [1]"
  _ = host.receive(small_lab, news(2))
  expect host.asks_for(small_lab, 2) == "2 on [0], 0 on [1], 1 on [2]"
}

test "a job isn't planned before it's submitted" {
  var lab = lab_of("fold pixel pixel", ["fold"])
  lab.jobs[0].submitted_at = 5
  var host = Host(lab, 0, 0)
  _ = host.receive(lab, news(1))
  expect host.asks_for(lab, 4) == "" and host.asks_for(lab, 5) == "0 on [0]"
}

test "a host retries a failure on another phone, and leaves a pass alone" {
  var host = Host(small_lab, 0, 0)
  _ = host.receive(small_lab, news(1, facts: [
    :ran(0, [1], :failed),
    :ran(1, [2], :passed),
    :ran(2, [0], :passed),
  ]))
  expect host.asks_for(small_lab, 1) == "0 on [2]"
}

test "a lease is started once, and its result is repeated until the rack has it" {
  var host = Host(small_lab, 0, 0)
  expect host.receive(small_lab, news(1, [lease, Lease { ..lease, job: 1, host: 1 }])) == [lease]
  host.finish(lease, :failed)
  expect host.receive(small_lab, news(2, [lease])).is_empty()
  expect host.request(small_lab, 2).results == [RunResult { lease, outcome: :failed }]
  expect host.receive(small_lab, news(4)).is_empty()
  expect host.request(small_lab, 4).results.is_empty()
  expect host.receive(small_lab, news(3, [lease])).is_empty()
}

test "a host that has rebooted doesn't start a lease from its last life" {
  var host = Host(small_lab, 0, 2)
  expect host.receive(small_lab, news(3, [lease])).is_empty()
}

// What host 0 asks for when all phones are idle, and host 1 is dealt the jobs with even ids.
fn odd_bookings(needs: [Str]) -> Text {
  lab = lab_of("fold pixel pixel", needs)
  var host = Host(lab, 0, 0)
  _ = host.receive(lab, news(1, live_hosts: [1, 0]))
  host.asks_for(lab, 1)
}

test "places are left for a pair of another host's, and only by the jobs after it" {
  expect odd_bookings(["pixel pixel", "pixel"]) == ""
  expect odd_bookings(["fold pixel", "pixel", "fold pixel"]) == "1 on [2]"
  expect odd_bookings(["fold fold", "fold|pixel", "pixel pixel"]) == "1 on [0]"
  expect odd_bookings(["fold|pixel fold|pixel fold|pixel", "fold"]) == "1 on [0]"
}

test "what a pair could use goes by its next run, and not by all that it needs" {
  lab = lab_of("a a b b", ["a a", "a|b", "a|b a|b", "a|b", "a|b a|b"])
  states = lab.phones.map(_ => State.ready)
  snapshot = Snapshot { taken_at: 1, live_hosts: [1, 0], states, board: Board.new(), leases: Map() }
  facts: List<Fact> = each([], [:lost(4, [2, 3])])
  var host = Host(lab, 0, 0)
  _ = host.receive(lab, Update { ..news(1, facts: facts), snapshot: Frozen.of(snapshot) })
  expect host.asks_for(lab, 1) == if facts.is_empty() { "1 on [2], 3 on [3]" } else { "" }
}

test "once a host has booked the first pair, it leaves places for the next" {
  expect odd_bookings(["pixel pixel", "fold pixel", "moto", "pixel"]) == "1 on [0, 1]"
}

test "a waiting pair that has been shifted can be shifted again only by a job before it" {
  (partner, is_pair_first) = each(("moto", true), ("moto|pixel", false))
  was_shifted = each(false, true)
  lab = lab_of("fold pixel moto", ["fold|pixel {partner}", "fold"])
  slots = usual_slots(lab, 0)
  booking = Booking { job: 0, host: 1, slots, phones: [0, 2], was_shifted }
  var board = Board.new(), host = Host(lab, 0, 0)
  expect board.apply(lab, lab.phones.map(_ => State.ready), Plan { newcomer: booking })
  _ = host.receive(lab, news(1, board: board))
  expect host.asks_for(lab, 1) == if was_shifted and is_pair_first { "" } else { "1 on [0]" }
}
