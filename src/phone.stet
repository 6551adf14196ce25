// The life of one phone, as the rack sees it.
import ./lab { JobId, Outcome, Round, Tick }

// A phone is a suspect from when a test fails on it until it has had the known good test. One
// that's on probation has to pass that several times in a row.
pub type Standing = trusted | suspect | on_probation

// A phone that vanishes in a run, a reset or a known good test needs a reset however soon it's
// back.
pub type Absence = idle(since: Tick) | interrupted(Standing)

pub type State =
  | ready
  | in_use(JobId)
  | resetting(Standing)
  | checking(round: Round?)  // It has a round only if it's on probation.
  | away(Absence)
  | withdrawn

pub type Change =
  | leased(JobId)
  | finished(Outcome)
  | interrupted
  | reset_done
  | reset_done_for_probation  // The phone is a suspect, and has enough strikes against it.
  | passed_round  // Any but the last of a probation, which ends as a single known good test does.
  | checked(Outcome)
  | unplugged(at: Tick)
  | plugged_in
  | plugged_in_after_blip  // The phone left idle, and is back within `blip` ticks.

// A change that makes no sense in a state leaves it as it is.
pub fn State.after(self, change: Change) -> State {
  match (self, change) {
    (:ready, :leased(job)) => :in_use(job)
    (:in_use(_), :finished(:passed)) => :ready

    // The reset comes first, so that what a bad build left behind can't fail the known good test.
    (:in_use(_), :finished(:failed)) => :resetting(:suspect)
    (:in_use(_), :interrupted) => :resetting(:trusted)
    (:resetting(:trusted), :reset_done | :reset_done_for_probation) => :ready
    (:resetting(:suspect), :reset_done) => :checking(round: none)
    (:resetting(:suspect), :reset_done_for_probation) => :checking(round: 1)
    (:resetting(:on_probation), :reset_done | :reset_done_for_probation) => :checking(round: 1)
    (:checking(some(round)), :passed_round) => :checking(round: round + 1)
    (:checking(_), :checked(:passed)) => :ready
    (:checking(_), :checked(:failed)) => :withdrawn
    (:ready, :unplugged(at)) => :away(:idle(since: at))
    (:in_use(_), :unplugged(_)) => :away(:interrupted(:trusted))
    (:resetting(standing), :unplugged(_)) => :away(:interrupted(standing))
    (:checking(none), :unplugged(_)) => :away(:interrupted(:suspect))
    (:checking(some(_)), :unplugged(_)) => :away(:interrupted(:on_probation))
    (:away(:idle(_)), :plugged_in_after_blip) => :ready
    (:away(:idle(_)), :plugged_in) => :resetting(:trusted)
    (:away(:interrupted(standing)), :plugged_in | :plugged_in_after_blip) => :resetting(standing)
    else => self
  }
}

// Whether it's worth waiting for the phone.
pub fn State.is_in_service(self) -> Bool { self is not :away(_) | :withdrawn }

pub spec fn State.is_suspect(self) -> Bool {
  self is :checking(_)
    or (self is :resetting(standing) | :away(:interrupted(standing)) and standing != :trusted)
}

spec fn state_after(history: [Change]) -> State {
  last = history.last() else return :ready
  state_after(history[..history.size - 1]).after(last)
}

// Whether the phone was cut off in the middle of something, or was away for more than a blip, and
// hasn't been reset since.
spec fn is_dirty(history: [Change]) -> Bool {
  last = history.last() else return false
  earlier = history[..history.size - 1]
  match last {
    :reset_done | :reset_done_for_probation =>
      is_dirty(earlier) and state_after(earlier) is not :resetting(_)
    :interrupted => is_dirty(earlier) or state_after(earlier) is :in_use(_)
    :unplugged(_) => is_dirty(earlier) or state_after(earlier) is not :ready | :away(_)
    :plugged_in => is_dirty(earlier) or state_after(earlier) is :away(_)
    else => is_dirty(earlier)
  }
}

// Whatever has happened to a phone, it's never offered, used or checked while it's dirty.
pub proof fn interrupted_phones_are_reset(history: [Change]) {
  claim if is_dirty(history) {
    state_after(history) is not :ready | :in_use(_) | :checking(_) | :away(:idle(_))
  }

  if not history.is_empty() { interrupted_phones_are_reset(history[..history.size - 1]) }
}

pub proof fn only_the_known_good_test_withdraws(state: State, change: Change) {
  claim (state.after(change) is :withdrawn)
    == (state is :withdrawn or (state is :checking(_) and change is :checked(:failed)))
}
