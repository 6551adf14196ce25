// Decides whether a job has to run again, and on which phones.
import ./board { Slot }
import ./casebook { Loss, Run, models_passed_on }
import ./lab { JobId, Lab, PhoneId }
import ./phone { State }
import ./planner { Planner }

// Returns the slots for the job's next run, or none if another run would tell nothing new.
pub fn next_slots(
  lab: Lab,
  planner: Planner,
  job: JobId,
  runs: [Run],
  losses: [Loss],
  withdrawn: Set<PhoneId>,
) -> List<Slot>? {
  // Two failures are enough, unless one is in doubt, or a known good test excuses it or can't be
  // given.
  confirmable = runs.count(run => {
    run.is_unexplained(lab, runs, withdrawn)
      and not run.is_in_doubt(lab, withdrawn)
      and can_be_checked(run, planner.states)
  })

  if confirmable >= 2 { return none }

  usual = lab.jobs[job].needs.map(models => Slot { models })
  slots = if runs.is_empty() { usual } else { try retry_slots(lab, planner, usual, runs) }
  if runs.any(run => run.is_unexplained(lab, runs, withdrawn)) { return slots }
  back_on_lost_models(lab, planner, runs, losses) else slots
}

// Returns the slots for a retry of the latest failure that's still worth one. That goes for one
// that a bad phone accounts for too, since it says nothing about the app on those models.
fn retry_slots(lab: Lab, planner: Planner, usual: [Slot], runs: [Run]) -> List<Slot>? {
  failures = runs.filter(run => run.outcome is :failed)
  suspects = failures.flat_map(run => run.phones)
  passes = models_passed_on(lab, runs)
  for failure in reverse failures {
    models = lab.models_of(failure.phones)
    slots = if passes.is_empty() {
      copy usual
    } else {
      back_on_failed_models(lab, planner, usual, models, passes) else continue
    }

    return moved_elsewhere(lab, planner, slots, models, suspects)
  }

  none
}

// A lost run may have failed, and a substitute would hide that. So if the job's latest run was
// lost, this returns slots for just its models, as long as the phones in service can fill them.
fn back_on_lost_models(lab: Lab, planner: Planner, runs: [Run], losses: [Loss]) -> List<Slot>? {
  loss = try losses.last()
  if loss.runs_before < runs.size { return none }
  same = lab.models_of(loss.phones).map(model => Slot { models: [model] })
  if planner.can_fill(lab, same) { same } else { none }
}

// A pass on other models doesn't answer a failure, since the bug may be in just those. So this
// narrows the slots to the models that failed. If the rack has lost some of them, it keeps those
// that have yet to pass. It returns none if there's nothing left to try.
fn back_on_failed_models(
  lab: Lab,
  planner: Planner,
  usual: [Slot],
  models: [Text],
  passes: [List<Text>],
) -> List<Slot>? {
  if passes.any(pass => pass == models) { return none }
  same = models.map(model => Slot { models: [model] })
  if planner.can_fill(lab, same) { return same }

  var slots = copy usual, is_narrowed = false
  for at, model in models {
    if passes.any(pass => pass[at] == model) { continue }
    if try_narrowing(lab, planner, edit slots, at, same[at]) { is_narrowed = true }
  }

  if is_narrowed { slots } else { none }
}

// Takes as many slots off the suspects as the rack allows, and only then keeps them to the models
// that failed, since one slot's twin may be the only other phone for the next.
fn moved_elsewhere(
  lab: Lab,
  planner: Planner,
  take slots: List<Slot>,
  models: [Text],
  suspects: [PhoneId],
) -> List<Slot> {
  for at in 0..slots.size {
    elsewhere = Slot { ..slots[at], avoid: suspects }
    _ = try_narrowing(lab, planner, edit slots, at, elsewhere)
  }

  for at, model in models {
    twin = Slot { models: [model], avoid: suspects }
    _ = try_narrowing(lab, planner, edit slots, at, twin)
  }

  slots
}

// Replaces one slot, unless the phones in service couldn't then fill them all.
fn try_narrowing(
  lab: Lab,
  planner: Planner,
  edit slots: [Slot],
  at: Size,
  take choice: Slot,
) -> Bool {
  was = replace(edit slots[at], choice)
  if planner.can_fill(lab, slots) { return true }
  slots[at] = was
  false
}

fn can_be_checked(failure: Run, states: [State]) -> Bool {
  failure.phones.all(phone => failure.checks.has(phone) or states[phone].is_in_service())
}
