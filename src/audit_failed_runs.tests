// The part of the audit that follows where a job goes after it fails. It doesn't ask whose fault
// the failure was, since that makes no difference.
import ./brute_force { can_supply, models_in }
import ./gone_phones { GonePhones }
import ./lab { JobId, Lab, PhoneId }
import ./simulation { Event, History }

data FailedRuns {
  gone: GonePhones = GonePhones {},
  failed_on: Set<(JobId, PhoneId)> = Set(),
  passed_on: Set<(JobId, List<Text>)> = Set(),

  // The models of which each job is owed other phones. A host may plan on any news since the
  // failure, so a job is let off if there have been too few of those at any time since.
  owed: Map<JobId, List<Text>> = Map(),
}

fn FailedRuns.has_twins_for(self, lab: Lab, job: JobId, models: [Text]) -> Bool {
  var ruled_out = @gone.phones()
  for (failed, phone) in @failed_on {
    if failed == job { ruled_out.add(phone) }
  }

  can_supply(lab, ruled_out, models)
}

fn FailedRuns.follow(edit self, lab: Lab, event: Event) {
  @gone.follow(event)
  match event {
    :order(:connect(lease)) => if @owed.swap_remove(lease.job) is some(models) {
      expect models_in(lab, lease.phones) == models
      expect not lease.phones.any(phone => @failed_on.has((lease.job, phone)))
    }
    :order(:disconnect(lease, :finished(:passed))) => {
      @passed_on.add((lease.job, models_in(lab, lease.phones)))
    }
    :order(:disconnect(lease, :finished(:failed))) => {
      for phone in lease.phones { @failed_on.add((lease.job, phone)) }
      models = models_in(lab, lease.phones)
      if not @passed_on.has((lease.job, models)) { @owed[lease.job] = models }
    }
    else => {}
  }

  for job in @owed.keys() {
    if not @has_twins_for(lab, job, @owed[job]) { _ = @owed.swap_remove(job) }
  }
}

// After a failure, a job next runs on other phones of the same models, if the rack has them.
pub fn audit_failed_runs(lab: Lab, history: History) {
  var failed_runs = FailedRuns {}
  for (_, event) in history.timeline { failed_runs.follow(lab, event) }
}
