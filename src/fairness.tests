// A job that needs several phones gets them in good time, however long the queue behind it is.
import random
import ./board { Board, usual_slots }
import ./faults { Bug, Faults }
import ./host { Host }
import ./lab { Job, Lab, Phone }
import ./messages { Snapshot, Update }
import ./network { Weather }
import ./phone { State }
import ./planner { Planner }
import ./samples { lab_of }
import ./simulation { Scenario, play }

const models: List<Text> = ["pixel", "moto", "fold"]

// A job that's listed later comes later in the planning order, unless this is less for it.
fn precedence(phones: [Phone], job: Job) -> (Int, Int) {
  var fewest = phones.size
  for need in job.needs {
    fewest = min(fewest, phones.count(phone => need.has(phone.model)))
  }

  (fewest, -job.needs.size)
}

// A job that these phones can run.
fn any_job(edit rng: random.Rng, phones: [Phone], count: Size) -> Job {
  var shuffled = phones.map(phone => phone.model)
  rng.shuffle(edit shuffled)
  needs = shuffled.first_items(count).map(model => {
    need: List<Text> = if rng.below(2) == 0 { [model] } else { [model, models[rng.below(3)]] }
    need
  })

  Job { name: "later", needs, ticks: rng.between(5, 20) }
}

// Job 0 needs several phones. It's submitted to a busy rack, and all the others come after it.
fn any_long_queue(edit rng: random.Rng) -> Lab {
  hosts = List<Text>.filled_by(rng.between(1, 3), at => "h{at}")
  phones = List<Phone>.filled_by(rng.between(2, 5), at => Phone {
    name: "p{at}",
    model: models[rng.below(3)],
  })

  first = Job {
    ..any_job(edit rng, phones, rng.between(2, 3)),
    name: "first",
    submitted_at: rng.between(10, 40),
  }

  var jobs: List<Job> = [first]
  for _ in 0..200 {
    job = any_job(edit rng, phones, if rng.below(8) == 0 { 2 } else { 1 })
    if precedence(phones, job) >= precedence(phones, first) { jobs.push(job) }
  }

  Lab { hosts, phones, jobs }
}

// Job 0 needs a rare phone and any other. Later jobs keep arriving for each of the others in turn.
// In half of the labs, the last job in the order has got in line for the rare phone before it.
fn any_steady_stream(edit rng: random.Rng) -> Lab {
  hosts = List<Text>.filled_by(rng.between(1, 3), at => "h{at}")
  others = List<Text>.filled_by(rng.between(2, 3), at => "m{at}")
  phones = (others + ["rare", "busy"]).map(model => Phone { name: model, model })
  var jobs: List<Job> = [Job { name: "first", needs: [["rare"], others], submitted_at: 40 }]
  gap = rng.between(4, 7)
  for at in 0..100 {
    jobs.push(Job {
      name: "later",
      needs: [[others[at % others.size]]],
      ticks: gap * others.size - rng.below(3),
      submitted_at: gap * at,
    })
  }

  if rng.below(2) == 0 {
    for _ in 0..2 {
      jobs.push(Job { name: "long", needs: [["busy"]], ticks: 1000 })
    }

    jobs.push(Job { name: "in the way", needs: [["rare", "busy"], others], submitted_at: 20 })
  }

  Lab { hosts, phones, jobs }
}

// Each run of job 0 gets this long, which is time for a few runs on each phone.
const patience = 150

fn expect_a_verdict_in_time(lab: Lab, edit rng: random.Rng) {
  has_bug = rng.below(3) == 0
  faults = Faults { bugs: if has_bug { [Bug { name: "first" }] } else { [] } }
  weather = if rng.below(2) == 0 {
    Weather {}
  } else {
    Weather { loss: rng.below(30), repeats: rng.below(30), max_delay: rng.between(1, 4) }
  }

  deadline = lab.jobs[0].submitted_at + patience * (if has_bug { 2 } else { 1 })
  history = play(Scenario { lab, faults, weather, deadline }, 1)
  expect history.casebook.verdict_on(lab, 0) == if has_bug { :app_failure } else { :passed }
}

test "a job that needs several phones isn't put off by a long queue of later jobs" {
  set_time_limit(120s)
  var rng = random.new(each(0..200))
  lab = any_long_queue(edit rng)
  expect_a_verdict_in_time(lab, edit rng)
}

test "a job that needs several phones isn't put off by a steady stream of later jobs" {
  set_time_limit(120s)
  var rng = random.new(each(0..200))
  lab = any_steady_stream(edit rng)
  expect_a_verdict_in_time(lab, edit rng)
}

test "a booked job starts in time, whatever the rhythm of the stream behind it" {
  set_time_limit(120s)
  needs = each("fold pixel", "pixel", "pixel pixel")
  var lab = lab_of(each("fold pixel pixel", "fold pixel pixel pixel"), [needs])
  lab.hosts.truncate(each(1, 2))
  lab.jobs[0].submitted_at = 35
  gap = each(3..=12)
  ticks = each(5..=30)
  deadline = 35 + patience
  for at in 1..deadline / gap {
    lab.jobs.push(Job { name: "later", needs: [["pixel"]], ticks, submitted_at: gap * at })
  }

  expect play(Scenario { lab, deadline }, 1).casebook.verdict_on(lab, 0) == :passed
}

// Adds a long queue of jobs that come before job 0 in the order, for phones that it can't use. The
// last of them may want one of job 0's phones too, but has to wait for the others.
fn add_queue_elsewhere(edit lab: Lab, edit rng: random.Rng) {
  own = List<Text>.filled_by(4, at => "other {lab.phones.size + at}")
  lab.phones.extend(own.map(model => Phone { name: model, model }))
  var job = Job { name: "elsewhere", needs: own.map(model => [model]), ticks: rng.between(15, 25) }
  for _ in 0..30 { lab.jobs.push(job) }
  if rng.below(2) == 0 {
    job.needs[0] = lab.jobs[0].needs[0]
    lab.jobs.push(job)
  }
}

test "later jobs don't put it off while earlier ones queue for other phones" {
  set_time_limit(120s)
  var rng = random.new(each(0..200))
  var lab = if rng.below(3) == 0 { any_steady_stream(edit rng) } else { any_long_queue(edit rng) }
  for _ in 0..rng.between(1, 3) { add_queue_elsewhere(edit lab, edit rng) }
  expect_a_verdict_in_time(lab, edit rng)
}

// The most needs that could each have one of these places, by trying every way.
fn most_seated(needs: [List<Text>], places: [Text]) -> Int {
  need = needs.first() else return 0
  var most = most_seated(needs[1..], places)
  for at, model in places {
    if not need.has(model) { continue }
    most = max(most, 1 + most_seated(needs[1..], places[..at] + places[at + 1..]))
  }

  most
}

// The models of the phones that have nobody in line.
fn empty_places(lab: Lab, board: Board) -> List<Text> {
  var places = List<Text>()
  for id, phone in lab.phones {
    if board.bookings.all((_, booking) => not booking.phones.has(id)) { places.push(phone.model) }
  }

  places
}

// The needs of all the jobs that are owed empty places, if every job is due its first run.
fn needs_owed_places(lab: Lab, board: Board) -> List<List<Text>> {
  var owed = List<List<Text>>(), claimed = Set<Text>()
  ids = List<Size>.filled_by(lab.jobs.size, id => id)
  for id in ids.sorted_by(id => precedence(lab.phones, lab.jobs[id])) {
    needs = lab.jobs[id].needs
    if needs.size < 2 or board.bookings.has(id) { continue }
    usable = lab.phones.filter(phone => needs.any(need => need.has(phone.model)))
    if usable.any(phone => claimed.has(phone.model)) { continue }
    claimed.extend(usable.map(phone => phone.model))
    owed.extend(needs)
  }

  owed
}

test "a host leaves a job as many empty places as it can use, and fills the others" {
  set_time_limit(120s)
  var rng = random.new(each(0..1000))
  lab = any_long_queue(edit rng)
  id = Size(rng.below(2))
  states = lab.phones.map(_ => if rng.below(2) == 0 { State.ready } else { State.checking(none) })
  var earlier = Planner(lab, states, Board.new())
  for job in 1..min(lab.jobs.size, rng.between(1, lab.phones.size)) {
    _ = earlier.book(lab, job, id, usual_slots(lab, job))
  }

  // Those jobs were booked when other phones were idle, so some can now hurry.
  now_states =
    lab.phones.map(_ => if rng.below(2) == 0 { State.ready } else { State.checking(none) })
  snapshot = Snapshot {
    taken_at: 50,
    live_hosts: [0, 1],
    states: now_states,
    board: earlier.board,
    leases: Map(),
  }

  var host = Host(lab, id, 0), board = copy earlier.board
  _ = host.receive(lab, Update {
    host: id,
    booted_at: 0,
    snapshot: Frozen.of(snapshot),
    first_fact: 0,
    facts: [],
  })

  for plan in host.request(lab, 50).plans { expect board.apply(lab, now_states, plan) }
  if board.bookings.has(0) { return }
  needs = lab.jobs[0].needs
  left = empty_places(lab, board)
  expect most_seated(needs, left) >= most_seated(needs, empty_places(lab, earlier.board))

  var wanted = Set<Text>()
  for job, Job { needs: own, .. } in lab.jobs {
    if job % 2 == id and not board.bookings.has(job) and own is [need] { wanted.extend(need) }
  }

  withheld = left.filter(model => wanted.has(model))
  expect most_seated(needs_owed_places(lab, board), withheld) == withheld.size
}

test "places are left for each pair that shares no phone with one that has them, and no other" {
  var rng = random.new(each(0..500))
  stock: List<Text> = ["a", "a", "b", "b", "c", "c", "d", "d", "e", "e"]
  var lab = Lab { hosts: ["h0", "h1"], phones: [], jobs: [] }, expected = List<Text>()

  // Host 0 has the pairs, which come first in the order. Host 1 has a single job for each phone.
  for model in stock {
    pair = List<Text>.filled_by(2, _ => stock[rng.below(stock.size)])
    submitted_at = rng.below(3)
    lab.phones.push(Phone { name: model, model })
    lab.jobs.push(Job { name: "pair", needs: pair.map(need => [need]), submitted_at })
    lab.jobs.push(Job { name: "single", needs: [[model]] })
    if submitted_at <= 1 and not pair.any(need => expected.has(need)) { expected.extend(pair) }
  }

  states = lab.phones.map(_ => State.ready)
  var host = Host(lab, 1, 0), board = Board.new()
  snapshot = Frozen.of(Snapshot { taken_at: 1, live_hosts: [0, 1], states, board, leases: Map() })
  _ = host.receive(lab, Update { host: 1, booted_at: 0, snapshot, first_fact: 0, facts: [] })
  for plan in host.request(lab, 1).plans { expect board.apply(lab, states, plan) }
  expect empty_places(lab, board) == expected.sorted()
}
