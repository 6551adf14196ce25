// Helpers that several modules' tests share.
import ./journal { Check, Fact }
import ./lab { Job, Lab, Phone, PhoneId }

// Reads needs such as "fold|pixel pixel", which is a fold or a pixel, and another pixel.
pub fn needs_of(text: Str) -> List<List<Text>> {
  text.words().map(need => need.split('|').map(model => copy model))
}

// A lab with two hosts, a phone of each of these models, and a job for each of these needs.
pub fn lab_of(models: Str, needs: [Str]) -> Lab {
  var phones = List<Phone>(), jobs = List<Job>()
  for model in models.words() { phones.push(Phone { name: "p{phones.size}", model }) }
  for text in needs {
    jobs.push(Job { name: "t{jobs.size}", needs: needs_of(text) })
  }

  Lab { hosts: ["ada", "bo"], phones, jobs }
}

// Facts for a journal: the runs of job 0, and the results of known good tests.
pub fn passes(phones: [PhoneId]) -> Fact { :ran(job: 0, phones: phones, outcome: :passed) }
pub fn fails_on(phones: [PhoneId]) -> Fact { :ran(job: 0, phones: phones, outcome: :failed) }
pub fn good(phone: PhoneId) -> Fact { :checked(phone, Check { outcome: :passed }) }
pub fn bad(phone: PhoneId) -> Fact { :checked(phone, Check { outcome: :failed }) }
