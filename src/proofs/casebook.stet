part of casebook

proof fn each_run_has_one_position(journal: [Fact], job: JobId) {
  claim every at, fact in journal {
    if fact is :ran(ran, _, _) and ran == job { positions_of(journal, job).has(at) }
  }

  claim every at in positions_of(journal, job) { journal[at] is :ran(ran, _, _) and ran == job }
  claim every index, at in positions_of(journal, job) {
    every earlier in 0..index { positions_of(journal, job)[earlier] < at }
  }

  if not journal.is_empty() { each_run_has_one_position(journal[..journal.size - 1], job) }
}
