// The part of the audit that follows where a job goes after a run of it is lost.
import ./brute_force { can_supply, models_in }
import ./gone_phones { GonePhones }
import ./lab { JobId, Lab, PhoneId }
import ./pool { Lease }
import ./simulation { Event, History }

data LostRuns {
  gone: GonePhones = GonePhones {},
  last_failure_on: Map<PhoneId, Lease> = Map(),
  unexplained: Set<Lease> = Set(),

  // The models that each job has to go back to. A host may plan on any news since the loss, so a
  // job is let off if those models have been out of reach at any time since.
  owed: Map<JobId, List<Text>> = Map(),
}

fn LostRuns.expect_owed_models(self, lab: Lab, job: JobId, phones: [PhoneId]) {
  if @owed.get(job) is some(models) { expect models_in(lab, phones) == models }
}

fn LostRuns.follow(edit self, lab: Lab, event: Event) {
  @gone.follow(event)
  match event {
    :note(:booked(booking)) => @expect_owed_models(lab, booking.job, booking.phones)
    :note(:shifted(shift)) => @expect_owed_models(lab, shift.job, shift.to)
    :order(:connect(lease)) => {
      @expect_owed_models(lab, lease.job, lease.phones)
      _ = @owed.swap_remove(lease.job)
    }
    :order(:disconnect(lease, :interrupted)) => {
      if not @unexplained.any(failure => failure.job == lease.job) {
        @owed[lease.job] = models_in(lab, lease.phones)
      }
    }
    :order(:disconnect(lease, :finished(:failed))) => {
      @unexplained.add(lease)
      for phone in lease.phones { @last_failure_on[phone] = lease }
    }
    :happening(:signal(phone, :checked(:failed))) => {
      _ = @unexplained.swap_remove(@last_failure_on[phone])
    }
    else => {}
  }

  @owed.retain((_, models) => can_supply(lab, @gone.phones(), models))
}

// After a lost run, a job waits for the same models and runs on them, if the rack has them and no
// failure calls for a retry.
pub fn audit_lost_runs(lab: Lab, history: History) {
  var lost_runs = LostRuns {}
  for (_, event) in history.timeline { lost_runs.follow(lab, event) }
}
