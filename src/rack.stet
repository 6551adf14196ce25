// The rules that the rack's node follows. It makes no plans of its own. It settles races between
// the hosts' plans, starts each job whose phones are ready, and clears up after lost hosts.
import ./board { Board, Booking, Plan, Shift }
import ./journal { Check, Fact }
import ./lab { HostId, JobId, Lab, PhoneId, Tick }
import ./messages { Request, RunResult, Snapshot, Update }
import ./phone { State }
import ./pool { Lease, Order, Pool, Signal }

// A change to the board or to the hosts, for the record.
pub type Note = booked(Booking) | shifted(Shift) | unbooked(JobId) | lost_host(HostId)

pub data Output { orders: List<Order> = [], notes: List<Note> = [] }

// The rack's memory of a host's latest request.
data Contact { booted_at: Tick, sent_at: Tick, heard_at: Tick, facts_known: Size, is_live: Bool }

pub type Rack {
  pub readonly pool: Pool,
  pub readonly board: Board,
  contacts: Map<HostId, Contact> = Map(),
}
  // A waiting job is in line for all of its phones, or for none, and never for one that's gone.
  claim @board.is_whole(@pool.lab)
  claim @board.is_in_service(@pool.states)

  claim every method { @pool.continues(old @pool) }
  claim every method { forgets_no_run(@pool, old @pool) }

pub fn Rack.new(take lab: Lab) -> Rack { Rack { pool: Pool(lab), board: Board.new() } }

// Whether a host has said something newer than this request, or this very one.
spec fn Rack.is_old_news(self, request: Request) -> Bool {
  @contacts.get(request.host) is some(latest) and request.sent_at <= latest.sent_at
}

spec fn Rack.shows_a_reboot(self, request: Request) -> Bool {
  not @is_old_news(request)
    and @contacts.get(request.host) is some(latest)
    and request.booted_at != latest.booted_at
}

spec fn is_record_of(fact: Fact, run: RunResult) -> Bool {
  fact is :ran(job, phones, outcome)
    and job == run.lease.job
    and phones == run.lease.phones
    and outcome == run.outcome
}

// Whether the fact is the loss of a run that had a lease in `earlier`, and whose phones were taken
// back.
spec fn is_true_loss(fact: Fact, later: Pool, earlier: Pool) -> Bool {
  fact is :lost(job, phones)
    and earlier.leases.get(job) is some(lease)
    and lease.phones == phones
    and later.is_resetting(lease)
}

// Whether each fact that's new since `earlier` is a true loss, or one of these results, under a
// lease that it had.
spec fn records_only(later: Pool, earlier: Pool, results: [RunResult]) -> Bool {
  every at in earlier.journal.size..later.journal.size {
    is_true_loss(later.journal[at], later, earlier) or any run in results {
      is_record_of(later.journal[at], run) and earlier.leases.get(run.lease.job) == run.lease
    }
  }
}

// Whether each of `earlier`'s leases still stands, or has gone into the journal, with a result
// or as lost.
spec fn forgets_no_run(later: Pool, earlier: Pool) -> Bool {
  every job, lease in earlier.leases {
    later.leases.get(job) == lease
      or later.has_lost(lease, earlier)
      or any at in earlier.journal.size..later.journal.size {
        later.journal[at] is :ran(ran, phones, _) and ran == job and phones == lease.phones
      }
  }
}

// Whether the first result for each of `earlier`'s leases has been recorded since.
spec fn records_all(later: Pool, earlier: Pool, results: [RunResult]) -> Bool {
  every index, run in results {
    earlier.leases.get(run.lease.job) != run.lease
      or (any before in 0..index { results[before].lease == run.lease })
      or (any at in earlier.journal.size..later.journal.size {
        is_record_of(later.journal[at], run)
      })
  }
}

spec fn Rack.is_in_touch_with(self, host: HostId) -> Bool {
  @contacts.get(host) is some(latest) and latest.is_live
}

pub fn Rack.receive(edit self, request: Request, now: Tick, edit output: Output) {
  claim @pool.stays_wired(output.orders, old @pool, old output.orders)

  // Whatever a request holds, it costs nobody their place, unless their own host has rebooted.
  claim every _, booking in old @board.bookings {
    @board.has_place_for(booking)
      or (booking.host == request.host and (old self).shows_a_reboot(request))
  }

  // A reboot interrupts the host's runs, so all of its phones are reset.
  claim if (old self).shows_a_reboot(request) and (old self).is_in_touch_with(request.host) {
    every _, lease in old @pool.leases { lease.host != request.host or @pool.is_resetting(lease) }
  }

  // No result is made up, and none that comes in time is left out.
  claim records_only(@pool, old @pool, request.results)
  claim (old self).is_old_news(request)
    or (old self).shows_a_reboot(request)
    or records_all(@pool, old @pool, request.results)

  // A host that has just spoken can't be taken for silent, or its next request for a reboot.
  claim (old self).is_old_news(request)
    or (@contacts.get(request.host) is some(latest)
      and latest.heard_at == now
      and latest.sent_at == request.sent_at
      and latest.booted_at == request.booted_at)
  claim every other: HostId {
    other == request.host or @contacts.get(other) == (old @contacts).get(other)
  }

  Request { host, booted_at, sent_at, facts_known, .. } = request
  if @contacts.get(host) is some(earlier) {
    if sent_at <= earlier.sent_at { return }

    // A host that has rebooted doesn't know what it left half done on its phones.
    if earlier.is_live and booted_at != earlier.booted_at { @give_up_on(host, edit output) }
  }

  @contacts[host] = Contact { booted_at, sent_at, heard_at: now, facts_known, is_live: true }
  spec before = @pool
  for at, run in request.results {
    invariant @pool.continues(before)
    invariant records_only(@pool, before, request.results)
    invariant records_all(@pool, before, request.results[..at])
    invariant every job, lease in @pool.leases { before.leases.get(job) == lease }
    invariant every job, lease in before.leases {
      @pool.leases.get(job) == lease or any done in 0..at { request.results[done].lease == lease }
    }

    _ = @pool.end(run.lease, :finished(run.outcome), edit output.orders)
  }

  for plan in request.plans { @consider(plan, facts_known, edit output) }
}

fn Rack.consider(edit self, plan: Plan, facts_known: Size, edit output: Output) {
  claim @pool.stays_wired(output.orders, old @pool, old output.orders)
  claim every _, booking in old @board.bookings { @board.has_place_for(booking) }

  // A plan that books nobody is held to the phones as they are now, and not as its host saw them.
  claim if plan.newcomer is none {
    every job, booking in @board.bookings {
      (old @board.bookings).get(job) == booking
        or every phone in booking.phones { @pool.states.get(phone) == State.ready }
    }
  }

  // A job may have started, or even finished or been lost, since the host planned its run.
  if plan.newcomer is some(Booking { job, .. }) {
    if @pool.leases.has(job) { return }
    if @pool.journal[facts_known..].any(fact => fact.is_run_or_loss_of(job)) { return }
  }

  if not @board.apply(@pool.lab, @pool.states, plan) { return }
  for shift in plan.shifts { output.notes.push(:shifted(shift)) }
  if plan.newcomer is some(booking) { output.notes.push(:booked(booking)) }
}

pub fn Rack.sense(edit self, phone: PhoneId, signal: Signal, now: Tick, edit output: Output) {
  claim if (old output.orders).is_empty() {
    @pool.answers(output.orders, old @pool, phone, signal, now)
  }

  // A known good test is recorded as it came out, a vanished phone's run as lost, and nothing else.
  // A probation is recorded once, at the round that ends it.
  claim if signal is :checked(outcome)
      and (old @pool.states).get(phone) is some(:checking(round))
      and (outcome is :failed or not @pool.lab.has_round_after(round)) {
    @pool.journal == old @pool.journal + [Fact.checked(phone, Check { outcome, round })]
  } else if signal is :unplugged and (old @pool.states).get(phone) is some(:in_use(job)) {
    @pool.journal == old @pool.journal + [Fact.lost(job, (old @pool.leases)[job].phones)]
  } else {
    @pool.journal == old @pool.journal
  }

  // Only a job that was waiting for a lost phone loses its place.
  claim every job, booking in old @board.bookings {
    @board.bookings.get(job) == booking
      or (booking.phones.has(phone) and @pool.states[phone] is :away(_) | :withdrawn)
  }

  @pool.sense(phone, signal, now, edit output.orders)

  // The job that was waiting for a lost phone gives up its other places too, and is planned anew.
  if not @pool.states[phone].is_in_service() {
    unbook(edit @board, edit output.notes, booking => booking.phones.has(phone))
  }
}

spec fn Rack.has_gone_silent(self, host: HostId, now: Tick) -> Bool {
  @contacts.get(host) is some(latest) and now - latest.heard_at > @pool.lab.timing.silence
}

// A job leaves the board only to start on the phones that it booked, or if its host is silent.
spec fn Rack.accounts_for_places_in(self, earlier: Rack, now: Tick) -> Bool {
  every job, booking in earlier.board.bookings {
    Booking { host, phones, .. } = booking
    @board.bookings.get(job) == booking
      or @pool.leases.get(job) == Lease { job, host, phones, granted_at: now }
      or earlier.has_gone_silent(host, now)
  }
}

// A host that has just gone silent has all its phones reset, and no other host's run is cut short.
spec fn Rack.accounts_for_leases_in(self, earlier: Rack, now: Tick) -> Bool {
  every job, lease in earlier.pool.leases {
    if earlier.has_gone_silent(lease.host, now) {
      @pool.is_resetting(lease) or not earlier.is_in_touch_with(lease.host)
    } else {
      @pool.leases.get(job) == lease
    }
  }
}

// Returns the updates to send.
pub fn Rack.tick(edit self, now: Tick, edit output: Output) -> List<Update> {
  claim @pool.stays_wired(output.orders, old @pool, old output.orders)
  claim @accounts_for_places_in(old self, now)
  claim @accounts_for_leases_in(old self, now)
  claim records_only(@pool, old @pool, [])

  hosts = @live_hosts()
  for at, host in hosts {
    invariant records_only(@pool, old @pool, []) and forgets_no_run(@pool, old @pool)
    invariant every job, lease in @pool.leases { (old @pool.leases).get(job) == lease }
    invariant every job, lease in old @pool.leases {
      if hosts[..at].has(lease.host) and (old self).has_gone_silent(lease.host, now) {
        @pool.is_resetting(lease)
      } else {
        @pool.leases.get(job) == lease
      }
    }

    invariant every other: HostId {
      @contacts.get(other)?.heard_at == (old @contacts).get(other)?.heard_at
    }

    invariant every job, booking in old @board.bookings {
      @board.bookings.get(job) == booking or (old self).has_gone_silent(booking.host, now)
    }

    if now - @contacts[host].heard_at > @pool.lab.timing.silence { @give_up_on(host, edit output) }
  }

  for Booking { job, host, phones, .. } in @board.bookings.values() {
    invariant @accounts_for_places_in(old self, now)
    invariant @accounts_for_leases_in(old self, now)
    invariant records_only(@pool, old @pool, []) and forgets_no_run(@pool, old @pool)

    if @pool.grant(Lease { job, host, phones, granted_at: now }, edit output.orders) {
      @board.remove(job)
    }
  }

  @updates(now)
}

// Whether every host has been silent for too long, counting from tick 0 if none has ever spoken.
pub fn Rack.hears_no_host(self, now: Tick) -> Bool {
  last_heard_at = @contacts.map((_, contact) => contact.heard_at).max() else 0
  now - last_heard_at > @pool.lab.timing.silence
}

fn Rack.live_hosts(self) -> List<HostId> {
  claim every host: HostId { result.has(host) == @is_in_touch_with(host) }

  @contacts.keys().filter(host => @contacts[host].is_live).sorted()
}

fn Rack.updates(self, now: Tick) -> List<Update> {
  live_hosts = @live_hosts()
  snapshot = Frozen.of(Snapshot {
    taken_at: now,
    live_hosts,
    states: @pool.states,
    board: @board,
    leases: @pool.leases,
  })

  live_hosts.map(host => {
    Contact { booted_at, facts_known, .. } = @contacts[host]
    Update {
      host,
      booted_at,
      snapshot,
      first_fact: facts_known,
      facts: @pool.journal[facts_known..],
    }
  })
}

fn Rack.give_up_on(edit self, host: HostId, edit output: Output) {
  claim records_only(@pool, old @pool, [])
  claim every job, lease in @pool.leases { (old @pool.leases).get(job) == lease }
  claim @pool.stays_wired(output.orders, old @pool, old output.orders)
  claim every job, booking in old @board.bookings {
    booking.host == host or @board.bookings.get(job) == booking
  }

  claim every job, lease in old @pool.leases {
    if lease.host == host { @pool.is_resetting(lease) } else { @pool.leases.get(job) == lease }
  }

  claim every phone, was in old @pool.states {
    was is not :resetting(_) or @pool.states[phone] == was
  }

  claim every other: HostId {
    @contacts.get(other)?.heard_at == (old @contacts).get(other)?.heard_at
  }

  @contacts[host].is_live = false
  output.notes.push(:lost_host(host))
  unbook(edit @board, edit output.notes, booking => booking.host == host)
  leases = @pool.leases.values()
  for at, lease in leases {
    invariant every job, held in old @pool.leases {
      if held.host == host and leases[..at].has(held) {
        @pool.is_resetting(held)
      } else {
        @pool.leases.get(job) == held
      }
    }

    if lease.host == host { _ = @pool.end(lease, :interrupted, edit output.orders) }
  }
}

fn unbook(edit board: Board, edit notes: List<Note>, should_go: fn(Booking) -> Bool) {
  claim every job, booking in board.bookings { (old board.bookings).get(job) == booking }
  claim every job, booking in old board.bookings {
    board.bookings.has(job) == not should_go(booking)
  }

  leaving = board.bookings.keys().filter(job => should_go(board.bookings[job]))
  for at, job in leaving {
    invariant every other, booking in board.bookings { (old board.bookings).get(other) == booking }
    invariant every other, _ in old board.bookings {
      board.bookings.has(other) == not leaving[..at].has(other)
    }

    board.remove(job)
    notes.push(:unbooked(job))
  }
}
