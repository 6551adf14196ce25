// The part of the audit that follows where a job goes after a run of it is lost.
import ./lab { JobId, Lab, PhoneId }
import ./pool { Lease }
import ./simulation { Event, History }

data Reruns {
  gone: Set<PhoneId> = Set(),
  found_bad: Set<PhoneId> = Set(),
  last_failure_on: Map<PhoneId, Lease> = Map(),
  unexplained: Set<Lease> = Set(),

  // The models that each job has to go back to. A host may plan on any news since the loss, so a
  // job is let off if those models have been out of reach at any time since.
  owed: Map<JobId, List<Text>> = Map(),
}

pub fn models_in(lab: Lab, phones: [PhoneId]) -> List<Text> {
  phones.map(phone => lab.phones[phone].model)
}

pub fn can_supply(lab: Lab, gone: Set<PhoneId>, models: [Text]) -> Bool {
  models.all(model => {
    lost = gone.count(phone => lab.phones[phone].model == model)
    models.count(other => other == model) <= lab.phones.count(phone => phone.model == model) - lost
  })
}

fn Reruns.expect_owed_models(self, lab: Lab, job: JobId, phones: [PhoneId]) {
  if @owed.get(job) is some(models) { expect models_in(lab, phones) == models }
}

fn Reruns.follow(edit self, lab: Lab, event: Event) {
  match event {
    :note(:booked(booking)) => @expect_owed_models(lab, booking.job, booking.phones)
    :note(:shifted(shift)) => @expect_owed_models(lab, shift.job, shift.to)
    :order(:connect(lease)) => {
      @expect_owed_models(lab, lease.job, lease.phones)
      _ = @owed.swap_remove(lease.job)
    }
    :order(:disconnect(lease, :interrupted)) => {
      if not @unexplained.any(failure => failure.job == lease.job) {
        @owed[lease.job] = models_in(lab, lease.phones)
      }
    }
    :order(:disconnect(lease, :finished(:failed))) => {
      @unexplained.add(lease)
      for phone in lease.phones { @last_failure_on[phone] = lease }
    }
    :happening(:signal(phone, :checked(:failed))) => {
      _ = @unexplained.swap_remove(@last_failure_on[phone])
      @found_bad.add(phone)
      @gone.add(phone)
    }
    :happening(:signal(phone, :unplugged)) => @gone.add(phone)
    :happening(:signal(phone, :plugged_in)) if not @found_bad.has(phone) => {
      _ = @gone.swap_remove(phone)
    }
    else => return
  }

  @owed.retain((_, models) => can_supply(lab, @gone, models))
}

// After a lost run, a job waits for the same models and runs on them, if the rack has them and no
// failure calls for a retry.
pub fn audit_reruns(lab: Lab, history: History) {
  var reruns = Reruns {}
  for (_, event) in history.timeline { reruns.follow(lab, event) }
}
