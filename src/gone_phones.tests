// Follows which phones are out of service, for the parts of the audit that need to know. It goes by
// the hardware's signals, and not by the rack's records.
import ./lab { PhoneId }
import ./simulation { Event }

pub data GonePhones { unplugged: Set<PhoneId> = Set(), found_bad: Set<PhoneId> = Set() }

pub fn GonePhones.follow(edit self, event: Event) {
  :happening(:signal(phone, signal)) = event else return
  match signal {
    :unplugged => @unplugged.add(phone)
    :plugged_in => @unplugged.swap_remove(phone)
    :checked(:failed) => @found_bad.add(phone)
    :checked(:passed) | :reset_done => {}
  }
}

pub fn GonePhones.phones(self) -> Set<PhoneId> { @unplugged.union(@found_bad) }
