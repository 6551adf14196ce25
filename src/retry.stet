// Decides whether a job has to run again, and on which phones.
import ./board { Slot, usual_slots }
import ./casebook { Casebook, Loss, Run, models_passed_on }
import ./lab { JobId, Lab, PhoneId }
import ./phone { State }
import ./planner { can_fill }

// Returns the slots for the job's next run, if it's due one that the phones in service could give
// it. It takes no account of who else wants them, or of when the job is submitted.
pub fn runnable_slots(lab: Lab, states: [State], book: Casebook, job: JobId) -> List<Slot>? {
  // Most jobs pass at once, and this settles those quickly.
  if book.runs[job] is [only] and only.outcome is :passed { return none }

  slots = try next_slots(lab, states, book, job)
  if can_fill(lab, states, slots) { slots } else { none }
}

// Returns the slots for the job's next run, or none if another run would tell nothing new.
fn next_slots(lab: Lab, states: [State], book: Casebook, job: JobId) -> List<Slot>? {
  runs = book.runs[job]
  withdrawn = book.withdrawn

  // Two failures are enough, unless one is in doubt, or a known good test excuses it or can't be
  // given.
  confirmable = runs.count(run => {
    run.outcome is :failed
      and not run.is_excused()
      and not run.is_in_doubt(lab, withdrawn)
      and can_be_checked(run, states)
  })

  if confirmable >= 2 { return none }

  usual = usual_slots(lab, job)
  slots = if runs.is_empty() { usual } else { try retry_slots(lab, states, usual, runs) }
  if runs.any(run => run.is_unexplained(lab, runs, withdrawn)) { return slots }
  back_on_lost_models(lab, states, runs, book.losses[job]) else slots
}

// Returns the slots for a retry of the latest failure that's still worth one. That goes for one
// that a bad phone accounts for too, since it says nothing about the app on those models.
fn retry_slots(lab: Lab, states: [State], usual: [Slot], runs: [Run]) -> List<Slot>? {
  failures = runs.filter(run => run.outcome is :failed)
  suspects = failures.flat_map(run => run.phones)
  passes = models_passed_on(lab, runs)
  for failure in reverse failures {
    models = lab.models_of(failure.phones)
    slots = if passes.is_empty() {
      copy usual
    } else {
      back_on_failed_models(lab, states, usual, models, passes) else continue
    }

    return moved_elsewhere(lab, states, slots, models, suspects)
  }

  none
}

// A lost run may have failed, and a substitute would hide that. So if the job's latest run was
// lost, this returns slots for just its models, as long as the phones in service can fill them.
fn back_on_lost_models(lab: Lab, states: [State], runs: [Run], losses: [Loss]) -> List<Slot>? {
  loss = try losses.last()
  if loss.runs_before < runs.size { return none }
  same = lab.models_of(loss.phones).map(model => Slot { models: [model] })
  if can_fill(lab, states, same) { same } else { none }
}

// A pass on other models doesn't answer a failure, since the bug may be in just those. So this
// narrows the slots to the models that failed. If the rack has lost some of them, it keeps those
// that have yet to pass. It returns none if there's nothing left to try.
fn back_on_failed_models(
  lab: Lab,
  states: [State],
  usual: [Slot],
  models: [Text],
  passes: [List<Text>],
) -> List<Slot>? {
  if passes.any(pass => pass == models) { return none }
  same = models.map(model => Slot { models: [model] })
  if can_fill(lab, states, same) { return same }

  var slots = copy usual, is_narrowed = false
  for at, model in models {
    if passes.any(pass => pass[at] == model) { continue }
    if try_narrowing(lab, states, edit slots, at, same[at]) { is_narrowed = true }
  }

  if is_narrowed { slots } else { none }
}

// Takes as many slots off the suspects as the rack allows, and only then keeps them to the models
// that failed, since one slot's twin may be the only other phone for the next.
fn moved_elsewhere(
  lab: Lab,
  states: [State],
  take slots: List<Slot>,
  models: [Text],
  suspects: [PhoneId],
) -> List<Slot> {
  for at in 0..slots.size {
    elsewhere = Slot { ..slots[at], avoid: suspects }
    _ = try_narrowing(lab, states, edit slots, at, elsewhere)
  }

  for at, model in models {
    twin = Slot { models: [model], avoid: suspects }
    _ = try_narrowing(lab, states, edit slots, at, twin)
  }

  slots
}

// Replaces one slot, unless the phones in service couldn't then fill them all.
fn try_narrowing(
  lab: Lab,
  states: [State],
  edit slots: [Slot],
  at: Size,
  take choice: Slot,
) -> Bool {
  was = replace(edit slots[at], choice)
  if can_fill(lab, states, slots) { return true }
  slots[at] = was
  false
}

fn can_be_checked(failure: Run, states: [State]) -> Bool {
  failure.phones.all(phone => states[phone].is_in_service() or failure.checks.has(phone))
}
