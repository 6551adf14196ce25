// Decides whether a job has to run again, and on which phones.
import ./board { Slot }
import ./casebook { Run }
import ./lab { JobId, Lab }
import ./phone { State }
import ./planner { Planner }

// Returns the slots for the job's next run, or none if another run would tell nothing new.
pub fn next_slots(lab: Lab, planner: Planner, job: JobId, runs: [Run]) -> List<Slot>? {
  usual = lab.jobs[job].needs.map(models => Slot { models })
  has_passed = runs.any(run => run.outcome is :passed)
  failures = runs.filter(run => run.is_unexplained())
  if failures.is_empty() {
    return if has_passed { none } else { usual }
  }

  // Two failures are enough, unless a known good test excuses one, or can't be given.
  if failures.count(run => can_be_confirmed(run, planner.states)) >= 2 { return none }

  // A pass on other models doesn't answer a failure, since the bug may be in just those.
  failure = try failures.last_where(run => not has_pass_on(lab, runs, models_of(lab, run)))
  suspects = failures.flat_map(run => run.phones)

  // Start with the widest slots that would do, and narrow each as far as the rack allows.
  models = models_of(lab, failure)
  var slots = if has_passed { models.map(model => Slot { models: [model] }) } else { usual }
  for at, model in models {
    twin = Slot { models: [model], avoid: suspects }
    elsewhere = Slot { ..slots[at], avoid: suspects }
    for choice in [twin, elsewhere] {
      var narrowed = copy slots
      narrowed[at] = choice
      if planner.can_fill(lab, narrowed) {
        slots = narrowed
        break
      }
    }
  }

  slots
}

fn can_be_confirmed(failure: Run, states: [State]) -> Bool {
  failure.phones.all(phone => failure.checks.has(phone) or states[phone].is_in_service())
}

fn models_of(lab: Lab, run: Run) -> List<Text> { run.phones.map(phone => lab.phones[phone].model) }

fn has_pass_on(lab: Lab, runs: [Run], models: [Text]) -> Bool {
  runs.any(run => run.outcome is :passed and models_of(lab, run) == models)
}
