// The part of the audit that watches what's done to each phone, and that a job always has a full
// set.
import ./audit_checks { audit_checks }
import ./lab { JobId, Lab, PhoneId, Tick }
import ./pool { Lease }
import ./simulation { Event, History, Scenario }

data Watched {
  is_plugged_in: Bool = true,
  unplugged_at: Tick = 0,
  connected_to: Lease? = none,
  is_running: Bool = false,
  is_being_checked: Bool = false,
  is_dirty: Bool = false,
  is_suspect: Bool = false,
  has_failed_check: Bool = false,
}

fn Watched.is_fit_for_use(self) -> Bool {
  @is_plugged_in and not (@is_running or @is_dirty or @is_suspect or @has_failed_check)
}

fn expect_all_phones(lab: Lab, job: JobId, phones: [PhoneId]) {
  needs = lab.jobs[job].needs
  expect Set.of(phones).size == needs.size and phones.size == needs.size
  for at, phone in phones { expect needs[at].has(lab.phones[phone].model) }
}

fn watch_phones(lab: Lab, now: Tick, event: Event, edit phones: [Watched]) {
  match event {
    :note(:booked(booking)) => expect_all_phones(lab, booking.job, booking.phones)
    :note(:shifted(shift)) => expect_all_phones(lab, shift.job, shift.to)
    :order(:connect(lease)) => {
      expect_all_phones(lab, lease.job, lease.phones)
      for id in lease.phones {
        expect phones[id].connected_to is none and phones[id].is_fit_for_use()
        phones[id].connected_to = lease
      }
    }
    :order(:disconnect(lease, ending)) => for id in lease.phones {
      phones[id].connected_to = none
      phones[id].is_suspect = ending is :finished(:failed)
      if ending is not :finished(:passed) { phones[id].is_dirty = true }
    }
    :order(:reset(id)) => expect phones[id].is_dirty
    :order(:check(id, _)) => {
      expect phones[id].is_suspect and not phones[id].is_dirty
      phones[id].is_being_checked = true
    }
    :order(:withdraw(id)) => expect phones[id].has_failed_check
    :happening(:started(lease)) => for id in lease.phones {
      expect phones[id].connected_to == lease and phones[id].is_fit_for_use()
      phones[id].is_running = true
    }
    :happening(:finished(lease, _)) => for id in lease.phones { phones[id].is_running = false }
    :happening(:aborted(lease)) => for id in lease.phones {
      phones[id].is_running = false
      phones[id].is_dirty = true
    }
    :happening(:signal(id, signal)) => match signal {
      :unplugged => {
        phones[id].is_plugged_in = false
        phones[id].unplugged_at = now
        if phones[id].is_being_checked { phones[id].is_dirty = true }
        phones[id].is_being_checked = false
      }
      :plugged_in => {
        phones[id].is_plugged_in = true
        if now - phones[id].unplugged_at > lab.timing.blip { phones[id].is_dirty = true }
      }
      :reset_done => phones[id].is_dirty = false
      :checked(outcome) => {
        phones[id].is_being_checked = false
        phones[id].has_failed_check = outcome is :failed
      }
    }
    else => {}
  }
}

pub fn audit_phones(scenario: Scenario, history: History) {
  var phones = scenario.lab.phones.map(_ => Watched {})
  rulings = audit_checks(scenario.lab, history)
  for at, (now, event) in history.timeline {
    watch_phones(scenario.lab, now, event, edit phones)
    if rulings.get(at) is some(ruling) { phones[ruling.phone].is_suspect = false }
  }

  for id, phone in phones {
    expect (history.states[id] is :withdrawn) == phone.has_failed_check
    if phone.has_failed_check {
      expect scenario.faults.broken.any(fault => fault.phone == id)
    }

    if history.is_out_of_time { continue }
    expect phone.connected_to is none
    if phone.is_plugged_in { expect not phone.is_suspect }
  }
}
