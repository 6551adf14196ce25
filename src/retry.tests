import random
import ./brute_force { models_in }
import ./journal { Check, Fact }
import ./lab { Outcome, PhoneId, Probation }
import ./samples { lab_of }

// A casebook in which job 0 has these runs and losses, and job 1 got these phones withdrawn.
fn casebook_with(lab: Lab, runs: [Run], losses: [Loss], withdrawn: [PhoneId]) -> Casebook {
  var facts = List<Fact>()
  for at in 0..=runs.size {
    for Loss { phones, runs_before } in losses {
      if runs_before == at { facts.push(:lost(0, phones)) }
    }

    run = runs.get(at) else break
    facts.push(:ran(0, run.phones, run.outcome))
    for phone, check in run.checks { facts.push(:checked(phone, check)) }
  }

  for phone in withdrawn {
    facts.extend([:ran(1, [phone], :failed), :checked(phone, Check { outcome: :failed })])
  }

  var book = Casebook(lab)
  book.catch_up(0, facts)
  expect book.runs[0] == runs and book.losses[0] == losses
  book
}

// The phones that each slot of the next run accepts, or none if there's to be no next run.
fn next_phones(
  models: Str,
  needs: Str,
  runs: [Run],
  away: [PhoneId] = [],
  losses: [Loss] = [],
  withdrawn: [PhoneId] = [],
  probation: Probation? = none,
) -> List<List<PhoneId>>? {
  lab = Lab { ..lab_of(models, [needs, needs]), probation }
  ids = List<PhoneId>.filled_by(lab.phones.size, id => id)
  var states =
    ids.map(id => if away.has(id) { State.away(:interrupted(:suspect)) } else { State.ready })
  for id in withdrawn { states[id] = :withdrawn }
  slots = try next_slots(lab, states, casebook_with(lab, runs, losses, withdrawn), 0)
  slots.map(slot => ids.filter(id => slot.accepts(lab, states, id)))
}

fn pass(phones: [PhoneId]) -> Run { Run { phones, outcome: :passed } }

fn failure(phones: [PhoneId], check: Outcome? = none) -> Run {
  var run = Run { phones, outcome: :failed }
  for phone in phones { run.checks[phone] = Check { outcome: check else break } }
  run
}

test "a job runs on any phone that fits, until it passes" {
  expect next_phones("a b c", "a|b", []) == [[0, 1]]
  expect next_phones("a b c", "a|b", [pass([1])]) is none
  expect next_phones("a b c", "a|b", [failure([0], :failed)], away: [0]) == [[1]]
  expect next_phones("a b c", "a|b", [failure([0], :failed), pass([1])], away: [0]) is none
}

test "a retry goes to the same model, or else a substitute, or else the same phone" {
  expect next_phones("a b a", "a|b", [failure([0])]) == [[2]]
  expect next_phones("a b a", "a|b", [failure([0])], away: [2]) == [[1]]
  expect next_phones("a b a", "a|b", [failure([0])], away: [1, 2]) == [[0]]
}

test "a pair is retried on as many other phones as there are" {
  expect next_phones("a a a a", "a a", [failure([0, 1])]) == [[2, 3], [2, 3]]
  expect next_phones("a a a", "a a", [failure([0, 1])]) == [[2], [0, 1, 2]]
  expect next_phones("a b b", "a b", [failure([0, 1])]) == [[0], [2]]
}

test "after a pass on a substitute, the model that failed is tried again" {
  expect next_phones("a b", "a|b", [failure([0], :passed), pass([1])]) == [[0]]
  expect next_phones("a b", "a|b", [failure([0], :passed), pass([1]), pass([0])]) is none
  expect next_phones("a a", "a", [failure([0], :passed), pass([1])]) is none
}

test "if one of the models that failed is gone, each of the others is tried until it passes" {
  tried = [failure([0, 1], :passed), pass([2, 3])]
  expect next_phones("a b c d", "a|c b|d", tried) == [[0], [1]]
  expect next_phones("a b c d", "a|c b|d", tried, away: [1]) == [[0], [3]]
  expect next_phones("a b c d", "a|c b|d", tried, away: [0, 1]) is none
  expect next_phones("a b c d", "a|c b|d", tried + [pass([0, 3])], away: [1]) is none
  expect next_phones("a b c d", "a|c b|d", tried + [pass([0, 3])]) == [[0], [1]]
}

test "two failures are enough, unless one of the phones left before its known good test" {
  expect next_phones("a a a", "a", [failure([0]), failure([1])]) is none
  expect next_phones("a a a", "a", [failure([0], :passed), failure([1])], away: [0]) is none
  expect next_phones("a a a", "a", [failure([0]), failure([1])], away: [0]) == [[2]]
}

test "a failure in doubt is retried like one whose phone vanished, until it's cleared" {
  probation = Probation { strikes: 2, rounds: 2 }
  twice: List<Run> = [failure([0], :passed), failure([0], :passed)]
  expect next_phones("a a b", "a|b", twice, withdrawn: [0]) is none
  expect next_phones("a a b", "a|b", twice, withdrawn: [0], probation: probation) == [[1]]
  expect next_phones("a a b", "a|b", twice + [pass([2])], withdrawn: [0], probation: probation)
    == [[1]]
  expect next_phones("a a b", "a|b", twice + [pass([1])], withdrawn: [0], probation: probation)
    is none
}

fn loss(phones: [PhoneId], runs_before: Size = 0) -> Loss { Loss { phones, runs_before } }

test "after a lost run, each need keeps its model, unless one of those can't be had" {
  expect next_phones("a b a", "a|b", [], losses: [loss([0])]) == [[0, 2]]
  expect next_phones("a b a", "a|b", [], losses: [loss([0]), loss([1])]) == [[1]]
  expect next_phones("a b c d", "a|c b|d", [], losses: [loss([0, 3])]) == [[0], [3]]
  expect next_phones("a b c d", "a|c b|d", [], away: [3], losses: [loss([0, 3])]) == [[0, 2], [1]]
  expect next_phones("a a b", "a|b a|b", [], away: [1], losses: [loss([0, 1])]) == [[0, 2], [0, 2]]
}

test "a lost run decides only the next run, and only if no failure is unexplained" {
  excused = [failure([0], :failed)]
  expect next_phones("a a b", "a|b", excused, away: [0], losses: [loss([each(0, 2)])]) == [[1]]
  expect next_phones("a a b", "a|b", excused, away: [0], losses: [loss([2], 1)]) == [[2]]
  expect next_phones("a a b", "a|b", [failure([0])], losses: [loss([2], 1)]) == [[1]]
  expect next_phones("a a b", "a|b", excused + [pass([2])], away: [0], losses: [loss([1], 2)])
    == [[1]]

  // A retry that had to do without one of the models is repeated as it was, though that's back.
  tried = [failure([0, 1], :failed), pass([2, 3])]
  expect next_phones("a b c d", "a|c b|d", tried, losses: [loss([0, 3], 2)]) == [[0], [3]]
}

// Every way to give each need a phone of its own.
fn all_sets(lab: Lab, needs: [List<Text>]) -> List<List<PhoneId>> {
  need = needs.last() else return [[]]
  var sets = List<List<PhoneId>>()
  for earlier in all_sets(lab, needs[..needs.size - 1]) {
    for id, phone in lab.phones {
      if need.has(phone.model) and not earlier.has(id) { sets.push(earlier + [id]) }
    }
  }

  sets
}

fn any_words(edit rng: random.Rng, words: [Str], count: Size) -> Text {
  List<Text>.filled_by(count, _ => words[rng.below(words.size)]).join(" ")
}

test "a retry takes as few of the phones that failed as any set could" {
  var rng = random.new(each(0..1000))
  models = any_words(edit rng, ["a", "a", "b", "c"], 6)
  needs = any_words(edit rng, ["a", "b", "a|b", "b|c", "a|c"], 1 + rng.below(3))
  lab = lab_of(models, [needs])
  sets = all_sets(lab, lab.jobs[0].needs)
  failed = rng.choice(sets) else return
  var runs: List<Run> = [failure(failed, each(Outcome.passed, Outcome.failed))]
  if rng.below(3) == 0 { runs.push(pass(sets[rng.below(sets.size)])) }
  away = List<PhoneId>.filled_by(rng.below(3), _ => rng.below(6))

  in_service = sets.filter(phones => not phones.any(id => away.has(id)))
  accepted = next_phones(models, needs, runs, away)
  allowed = in_service.filter(phones => {
    accepted is some(slots) and every at in 0..phones.size { slots[at].has(phones[at]) }
  })

  has_passed = runs.size > 1
  if not has_passed { expect allowed.is_empty() == in_service.is_empty() }
  for phones in allowed {
    for rival in in_service {
      // After a pass, the run is there to try its models, so only those can rival it.
      if has_passed and models_in(lab, rival) != models_in(lab, phones) { continue }
      reused = rival.count(id => failed.has(id))
      expect phones.count(id => failed.has(id)) <= reused

      is_all_twins = reused == 0 and models_in(lab, rival) == models_in(lab, failed)
      if is_all_twins { expect models_in(lab, phones) == models_in(lab, failed) }
    }
  }
}
