// Counts the strikes that can put a suspect on probation.
import ./journal { Fact }
import ./lab { JobId, PhoneId }

// The failures that used the phone, less those of any job that has also failed without it.
pub fn strikes_against(journal: [Fact], phone: PhoneId) -> Size {
  claim result == journal.count(fact => {
    fact is :ran(job, phones, :failed)
      and phones.has(phone)
      and not has_failed_without(journal, job, phone)
  })

  var failed_elsewhere = Set<JobId>()
  for at, fact in journal {
    invariant every job: JobId {
      failed_elsewhere.has(job) == has_failed_without(journal[..at], job, phone)
    }

    if fact is :ran(job, phones, :failed) and not phones.has(phone) { failed_elsewhere.add(job) }
  }

  journal.count(fact => {
    fact is :ran(job, phones, :failed) and phones.has(phone) and not failed_elsewhere.has(job)
  })
}

spec fn has_failed_without(journal: [Fact], job: JobId, phone: PhoneId) -> Bool {
  any fact in journal {
    fact is :ran(ran, phones, :failed) and ran == job and not phones.has(phone)
  }
}
