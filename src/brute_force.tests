// Slow and obvious answers about a rack, for tests to hold the program to. They call none of its
// code, since a slip there would then be made here too.
import ./lab { Lab, PhoneId }

pub fn models_in(lab: Lab, phones: [PhoneId]) -> List<Text> {
  phones.map(phone => lab.phones[phone].model)
}

// Whether the phones that aren't gone include a different one for each of these models.
pub fn can_supply(lab: Lab, gone: Set<PhoneId>, models: [Text]) -> Bool {
  models.all(model => {
    lost = gone.count(phone => lab.phones[phone].model == model)
    models.count(other => other == model) <= lab.phones.count(phone => phone.model == model) - lost
  })
}

// Tries every way to give each need a phone of its own.
pub fn can_seat(needs: [List<Text>], free: [Text]) -> Bool {
  need = needs.first() else return true
  for at, model in free {
    if need.has(model) and can_seat(needs[1..], free[..at] + free[at + 1..]) { return true }
  }

  false
}
