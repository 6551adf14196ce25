import ./board { Slot }
import ./messages { RunResult }
import ./samples { lab_of }

const small_lab = lab_of("fold pixel", ["fold pixel", "pixel", "pixel"])
const first_lease = Lease { job: 1, host: 0, phones: [1], granted_at: 1 }

fn asking(host: HostId, sent_at: Tick, job: JobId, phones: [PhoneId]) -> Request {
  slots = small_lab.jobs[job].needs.map(models => Slot { models })
  plans = [Plan { newcomer: Booking { job, host, slots, phones } }]
  Request { host, booted_at: 0, sent_at, plans }
}

// One tick, in which these requests arrive.
fn Rack.step(edit self, now: Tick, requests: [Request] = []) -> ignorable Output {
  var output = Output {}
  for request in requests { @receive(request, now, edit output) }
  _ = @tick(now, edit output)
  output
}

// Host 0 is running job 1 on the pixel.
fn busy_rack() -> Rack {
  var rack = Rack(small_lab)
  expect rack.step(1, [asking(0, 0, 1, [1])]).orders == [:connect(first_lease)]
  rack
}

fn reporting_a_pass(sent_at: Tick) -> Request {
  Request {
    host: 0,
    booted_at: 0,
    sent_at,
    results: [RunResult { lease: first_lease, outcome: :passed }],
  }
}

test "of two hosts that ask for a phone at once, the first gets it, and both hear" {
  var rack = Rack(small_lab)
  rack.step(1, [asking(1, 0, 0, [0, 1]), asking(0, 0, 1, [1])])
  expect rack.pool.states == [:in_use(0), :in_use(0)] and rack.board.bookings.is_empty()
  expect rack.updates(1).map(update => update.snapshot.leases[0].host) == [1, 1]
}

test "a pair waits without a lease until both phones are ready" {
  var rack = busy_rack()
  rack.step(2, [asking(1, 1, 0, [0, 1])])
  expect rack.pool.states == [:ready, :in_use(1)]
  rack.step(3, [reporting_a_pass(2)])
  expect rack.pool.states == [:in_use(0), :in_use(0)]
}

test "a job isn't booked again by a host that hasn't heard of its run" {
  var rack = busy_rack()
  expect rack.step(2, [asking(1, 1, 1, [1])]).notes.is_empty()
  expect rack.step(3, [reporting_a_pass(2), asking(1, 2, 1, [1])]).notes.is_empty()
  expect rack.step(4, [Request { ..asking(1, 3, 1, [1]), facts_known: 1 }]).notes.size == 1
}

test "a job isn't booked again by a host that hasn't heard that its run was lost" {
  var rack = busy_rack()
  rack.step(4, [Request { host: 0, booted_at: 3, sent_at: 3 }])
  expect rack.step(5, [asking(1, 4, 1, [1])]).notes.is_empty()
  expect rack.step(6, [Request { ..asking(1, 5, 1, [1]), facts_known: 1 }]).notes.size == 1
}

test "a request that's overtaken or repeated is ignored" {
  var rack = busy_rack()
  rack.step(6, [Request { host: 0, booted_at: 0, sent_at: 5 }])
  expect rack.step(7, [asking(0, each(4, 5), 2, [1])]).notes.is_empty()
}

test "a silent host loses its places and its phones, which are reset" {
  var rack = busy_rack()
  rack.step(2, [asking(0, 1, 2, [1])])
  expect rack.step(32).orders.is_empty()

  output = rack.step(33)
  expect output.notes == [:lost_host(0), :unbooked(2)] and rack.updates(33).is_empty()
  expect output.orders == [:disconnect(first_lease, :interrupted), :reset(1)]
  rack.step(34, [reporting_a_pass(20)])
  expect rack.pool.journal == [:lost(1, [1])]
}

test "a host that reboots loses its phones at once" {
  var rack = busy_rack()
  output = rack.step(4, [Request { host: 0, booted_at: 3, sent_at: 3 }])
  expect output.orders == [:disconnect(first_lease, :interrupted), :reset(1)]
  expect rack.pool.journal == [:lost(1, [1])]
}

test "a waiting pair gives up both places when one phone vanishes" {
  var rack = busy_rack(), output = Output {}
  rack.step(2, [asking(1, 1, 0, [0, 1])])
  rack.sense(0, :unplugged, 3, edit output)
  expect output.notes == [:unbooked(0)] and rack.board.bookings.is_empty()
}

test "a phone can be booked and lent at the tick that ends its blip" {
  var lab = small_lab
  lab.timing.blip = 3
  var rack = Rack(lab), output = Output {}
  rack.sense(1, :unplugged, 10, edit output)
  expect rack.step(12, [asking(0, 11, 1, [1])]).notes.is_empty()
  rack.sense(1, :plugged_in, 13, edit output)
  expect output.orders.is_empty()
  expect rack.step(13, [asking(0, 12, 1, [1])]).orders
    == [:connect(Lease { ..first_lease, granted_at: 13 })]
}
