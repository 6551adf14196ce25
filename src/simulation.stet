// Runs the rack and the hosts a tick at a time, on the simulated network and hardware.
import random
import ./casebook { Casebook }
import ./faults { Faults }
import ./hardware { Happening, Hardware }
import ./host { Host }
import ./journal { Fact, is_orderly }
import ./lab { HostId, JobId, Lab, PhoneId, Tick }
import ./messages { Request, Update }
import ./network { Network, Weather }
import ./phone { State }
import ./pool { Order }
import ./rack { Note, Output, Rack }
import ./retry
import ./wiring { Cable, concerns }

pub data Scenario {
  lab: Lab,
  faults: Faults = Faults {},
  weather: Weather = Weather {},
  deadline: Tick,
}

pub type Event = happening(Happening) | order(Order) | note(Note) | booted(HostId) | crashed(HostId)

// How a simulation ended. The states and the casebook are the rack's, and owe nothing to the
// faults.
pub data History {
  ended_at: Tick,
  is_out_of_time: Bool,
  are_hosts_silent: Bool,
  states: List<State>,
  journal: ProofOnly<List<Fact>>,
  casebook: Casebook,
  timeline: List<(Tick, Event)>,
  messages_sent: Int,
  messages_lost: Int,
}

type World {
  now: Tick = 0,
  rack: Rack,
  hosts: List<Host?>,  // A host that has crashed is none.
  hardware: Hardware,
  to_rack: Network<Request>,
  to_hosts: Network<Update>,
  casebook: Casebook,
  timeline: List<(Tick, Event)> = [],
}
  claim every method { @rack.pool.continues(old @rack.pool) }
  claim every method except [carry_out, record] {
    if (old self).is_wired_as_recorded() { @is_wired_as_recorded() }
  }

spec fn cable_after(lab: Lab, timeline: [(Tick, Event)], phone: PhoneId) -> Cable {
  (at, event) = timeline.last() else return Cable {}
  before = cable_after(lab, timeline[..timeline.size - 1], phone)
  match event {
    :order(order) if concerns(order, phone) => before.after_order(lab, order)
    :happening(:signal(source, signal)) if source == phone => before.after_signal(lab, signal, at)
    else => before
  }
}

spec fn World.is_wired_as_recorded(self) -> Bool {
  every phone: PhoneId {
    cable_after(@rack.pool.lab, @timeline, phone) == @rack.pool.cable(phone)
  }
}

// Whether these orders are all that has reached the cables since the timeline was `earlier`.
spec fn World.has_ordered(self, orders: [Order], earlier: [(Tick, Event)]) -> Bool {
  lab = @rack.pool.lab
  every phone: PhoneId {
    cable_after(lab, @timeline, phone)
      == cable_after(lab, earlier, phone).after_orders(lab, phone, orders)
  }
}

// The same scenario and seed always give the same history.
pub fn play(scenario: Scenario, seed: Int) -> History {
  // The casebook has read all of the rack's journal, and nothing else.
  claim result.casebook.facts == result.journal and is_orderly(result.casebook.facts)
  claim result.casebook.runs.size == scenario.lab.jobs.size

  // No order in the timeline breaks a rule, given the orders and signals before it.
  claim every phone: PhoneId {
    not cable_after(scenario.lab, result.timeline, phone).was_misused
  }

  // The phones that end up withdrawn are those that failed a known good test that was ordered.
  claim every phone, state in result.states {
    (state is :withdrawn) == cable_after(scenario.lab, result.timeline, phone).has_failed_check
  }

  Scenario { lab, faults, weather, deadline } = scenario
  var world = World {
    rack: Rack(lab),
    hosts: List<Host?>.filled_by(lab.hosts.size, _ => none),
    hardware: Hardware(lab, faults, random.stream(seed, 0)),
    to_rack: Network<Request>.new(weather, random.stream(seed, 1)),
    to_hosts: Network<Update>.new(weather, random.stream(seed, 2)),
    casebook: Casebook(lab),
  }

  var unfinished: JobId = 0, is_out_of_time = false
  loop {
    invariant world.casebook.facts == world.rack.pool.journal
    invariant world.casebook.runs.size == lab.jobs.size
    invariant identical(world.rack.pool.lab, lab) and world.is_wired_as_recorded()

    world.step(lab, faults)

    // The search begins at the job that it found last, which is likely to be unfinished still.
    if world.is_idle() {
      unfinished = world.unfinished_job(lab, faults, unfinished) else break
    }

    is_out_of_time = world.now == deadline
    if is_out_of_time { break }
    world.now += 1
  }

  History {
    ended_at: world.now,
    is_out_of_time,
    are_hosts_silent: world.rack.hears_no_host(world.now),
    states: world.rack.pool.states,
    journal: proof_only(world.rack.pool.journal),
    casebook: world.casebook,
    timeline: world.timeline,
    messages_sent: world.to_rack.sent + world.to_hosts.sent,
    messages_lost: world.to_rack.lost + world.to_hosts.lost,
  }
}

fn World.step(edit self, lab: Lab, faults: Faults) {
  proved require @casebook.facts == @rack.pool.journal
  claim @casebook.facts == @rack.pool.journal
  claim @casebook.runs.size == (old @casebook).runs.size

  @crash_and_boot_hosts(lab, faults)
  for happening in @hardware.advance(@now) { @pass_on(happening) }
  @step_rack(faults)
  @step_hosts(lab, faults)

  read_so_far = @casebook.fact_count
  @casebook.catch_up(read_so_far, @rack.pool.journal[read_so_far..])
}

fn World.crash_and_boot_hosts(edit self, lab: Lab, faults: Faults) {
  for id in 0..@hosts.size {
    is_crashed = faults.is_crashed(id, @now)
    if is_crashed == (@hosts[id] is none) { continue }
    @hosts[id] = if is_crashed { none } else { Host(lab, id, @now) }
    @record(if is_crashed { :crashed(id) } else { :booted(id) })
  }
}

// The wiring is reliable, so the node that a happening concerns learns of it at once.
fn World.pass_on(edit self, happening: Happening) {
  @record(:happening(happening))
  match happening {
    :signal(phone, signal) => {
      var output = Output {}
      @rack.sense(phone, signal, @now, edit output)
      @carry_out(output)
    }
    :finished(lease, outcome) => {
      edit host = @hosts[lease.host] else panic("a crash aborts the host's runs")
      host.finish(lease, outcome)
    }
    :started(_) | :aborted(_) => {}
  }
}

fn World.step_rack(edit self, faults: Faults) {
  for request in @to_rack.arrivals(@now) {
    // Each request's orders are carried out before the next is read.
    invariant if (old self).is_wired_as_recorded() { @is_wired_as_recorded() }

    var output = Output {}
    @rack.receive(request, @now, edit output)
    @carry_out(output)
  }

  var output = Output {}
  updates = @rack.tick(@now, edit output)
  @carry_out(output)
  for update in take updates {
    is_cut_off = faults.is_cut_off(update.host, @now)
    @to_hosts.send(update, @now, is_cut_off)
  }
}

fn World.carry_out(edit self, output: Output) {
  claim identical(@rack, old @rack)
  claim @has_ordered(output.orders, old @timeline)

  for note in output.notes {
    invariant @has_ordered([], old @timeline)

    @record(:note(note))
  }

  for at, order in output.orders {
    invariant @has_ordered(output.orders[..at], old @timeline)

    @record(:order(order))
    if @hardware.obey(order, @now) is some(happening) { @record(:happening(happening)) }
  }
}

fn World.step_hosts(edit self, lab: Lab, faults: Faults) {
  for update in @to_hosts.arrivals(@now) {
    invariant identical(@rack, old @rack) and @has_ordered([], old @timeline)

    edit host = @hosts[update.host] else continue
    for lease in host.receive(lab, update) {
      if @hardware.start(lease, @now) is some(happening) { @record(:happening(happening)) }
    }
  }

  for id in 0..@hosts.size {
    host = @hosts[id] else continue
    @to_rack.send(host.request(lab, @now), @now, faults.is_cut_off(id, @now))
  }
}

fn World.record(edit self, take event: Event) { @timeline.push((@now, event)) }

// Whether no job is waiting or running, and no phone is being reset or checked.
fn World.is_idle(self) -> Bool {
  @rack.board.bookings.is_empty()
    and not @rack.pool.states.any(state => state is :in_use(_) | :resetting(_) | :checking(_))
}

// Goes round the jobs from `first`, and returns one that more time could tell something about.
fn World.unfinished_job(self, lab: Lab, faults: Faults, first: JobId) -> JobId? {
  states = @rack.pool.states
  is_worth_waiting = any phone in 0..states.size {
    states[phone] is :away(_) and faults.is_due_back(phone, @now)
  }

  for offset in 0..lab.jobs.size {
    job = (first + offset) % lab.jobs.size
    if is_worth_waiting and @casebook.verdict_on(lab, job) is :untested | :inconclusive {
      return job
    }

    // Even a job that has passed may be due a retry, if a bad phone accounts for its failure.
    if retry.runnable_slots(lab, states, @casebook, job) is not none { return job }
  }

  none
}
