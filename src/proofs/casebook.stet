part of casebook

proof fn two_are_confirmed(runs: [Run]) {
  claim if runs.count(run => run.is_confirmed()) >= 2 {
    any second in 0..runs.size {
      runs[second].is_confirmed() and any first in 0..second { runs[first].is_confirmed() }
    }
  }

  if not runs.is_empty() {
    two_are_confirmed(runs[..runs.size - 1])
    count_range(runs[..runs.size - 1], run => run.is_confirmed())
  }
}

proof fn each_run_has_one_position(journal: [Fact], job: JobId) {
  claim every at, fact in journal {
    if fact is :ran(ran, _, _) and ran == job { positions_of(journal, job).has(at) }
  }

  claim every at in positions_of(journal, job) { journal[at] is :ran(ran, _, _) and ran == job }
  claim every index, at in positions_of(journal, job) {
    every earlier in 0..index { positions_of(journal, job)[earlier] < at }
  }

  if not journal.is_empty() { each_run_has_one_position(journal[..journal.size - 1], job) }
}
