// A job that needs several phones gets them in good time, however long the queue behind it is.
import random
import ./casebook { verdict_on }
import ./faults { Bug, Faults }
import ./lab { Job, Lab, Phone }
import ./network { Weather }
import ./simulation { Scenario, play }

const models: List<Text> = ["pixel", "moto", "fold"]

// A job that's listed later comes later in the planning order, unless this is less for it.
fn precedence(phones: [Phone], job: Job) -> (Int, Int) {
  var fewest = phones.size
  for need in job.needs {
    fewest = min(fewest, phones.count(phone => need.has(phone.model)))
  }

  (fewest, -job.needs.size)
}

// A job that these phones can run.
fn any_job(edit rng: random.Rng, phones: [Phone], count: Size) -> Job {
  var shuffled = phones.map(phone => phone.model)
  rng.shuffle(edit shuffled)
  needs = shuffled.first_items(count).map(model => {
    need: List<Text> = if rng.below(2) == 0 { [model] } else { [model, models[rng.below(3)]] }
    need
  })

  Job { name: "later", needs, ticks: rng.between(5, 20) }
}

// Job 0 needs several phones. It's submitted to a busy rack, and all the others come after it.
fn any_long_queue(edit rng: random.Rng) -> Lab {
  hosts = List<Text>.filled_by(rng.between(1, 3), at => "h{at}")
  phones = List<Phone>.filled_by(rng.between(2, 5), at => Phone {
    name: "p{at}",
    model: models[rng.below(3)],
  })

  first = Job {
    ..any_job(edit rng, phones, rng.between(2, 3)),
    name: "first",
    submitted_at: rng.between(10, 40),
  }

  var jobs: List<Job> = [first]
  for _ in 0..200 {
    job = any_job(edit rng, phones, if rng.below(8) == 0 { 2 } else { 1 })
    if precedence(phones, job) >= precedence(phones, first) { jobs.push(job) }
  }

  Lab { hosts, phones, jobs }
}

// Each run of job 0 gets this long, which is time for a few runs on each phone.
const patience = 150

fn expect_a_verdict_in_time(lab: Lab, edit rng: random.Rng) {
  has_bug = rng.below(3) == 0
  faults = Faults { bugs: if has_bug { [Bug { name: "first" }] } else { [] } }
  weather = if rng.below(2) == 0 {
    Weather {}
  } else {
    Weather { loss: rng.below(30), repeats: rng.below(30), max_delay: rng.between(1, 4) }
  }

  deadline = lab.jobs[0].submitted_at + patience * (if has_bug { 2 } else { 1 })
  history = play(Scenario { lab, faults, weather, deadline }, 1)
  expect verdict_on(history.casebook.runs[0]) == if has_bug { :app_failure } else { :passed }
}

test "a job that needs several phones isn't put off by a long queue of later jobs" {
  set_time_limit(120s)
  var rng = random.new(each(0..200))
  lab = any_long_queue(edit rng)
  expect_a_verdict_in_time(lab, edit rng)
}
