import ./lab { Probation }
import ./samples { bad, fails_on, good, lab_of, passes }

const plain_lab = lab_of("a a a a b b", ["a"])
const strict_lab = Lab { ..plain_lab, probation: Probation { strikes: 9, rounds: 2 } }

fn verdict_after(facts: [Fact], lab: Lab = plain_lab) -> Verdict {
  var book = Casebook(lab)
  book.catch_up(0, facts)
  book.verdict_on(lab, 0)
}

test "a job that never ran on good phones is untested" {
  expect verdict_after([]) == :untested
  expect verdict_after([fails_on([0]), bad(0), fails_on([1]), bad(1)]) == :untested
}

test "a pass stands if bad phones explain every failure" {
  expect verdict_after([passes([0])]) == :passed
  expect verdict_after([fails_on([0]), passes([1]), bad(0)]) == :passed
  expect verdict_after([fails_on([0, 1]), good(0), bad(1), passes([0, 2])]) == :passed
  expect verdict_after([fails_on([0]), passes([1])]) == :inconclusive
  expect verdict_after([fails_on([0]), good(0), passes([1])]) == :inconclusive
}

test "the app is blamed once every phone of two failures has been cleared" {
  expect verdict_after([fails_on([0]), good(0), fails_on([1])]) == :inconclusive
  expect verdict_after([fails_on([0]), good(0), fails_on([1]), good(1)]) == :app_failure
  expect verdict_after([fails_on([0]), good(0), passes([1]), fails_on([0]), good(0)])
    == :app_failure
  expect verdict_after([fails_on([0, 1]), fails_on([2, 3]), good(0), good(1), good(2)])
    == :inconclusive
}

test "a known good test speaks only for the failure just before it" {
  expect verdict_after([fails_on([0]), good(0), fails_on([0])]) == :inconclusive
  expect verdict_after([fails_on([0]), good(0), fails_on([0]), bad(0), passes([1])])
    == :inconclusive
}

test "facts that arrive twice count once" {
  var book = Casebook(lab_of("a a", ["a"]))
  book.catch_up(0, [fails_on([0]), good(0)])
  book.catch_up(0, [fails_on([0])])
  book.catch_up(1, [good(0), passes([1])])
  expect book.fact_count == 3 and book.runs[0].map(run => run.outcome) == [:failed, :passed]
}

test "a lost run is kept apart from the results, and changes no verdict" {
  var book = Casebook(plain_lab)
  book.catch_up(0, [:lost(0, [0]), passes([1]), :lost(0, [1])])
  expect book.losses[0]
    == [Loss { phones: [0], runs_before: 0 }, Loss { phones: [1], runs_before: 1 }]
  expect book.runs[0].size == 1 and book.verdict_on(plain_lab, 0) == :passed
  expect verdict_after([:lost(0, [0]), :lost(0, [1])]) == :untested
}

test "models without a result are listed once each, by need, in the order first lost" {
  lab = lab_of("a a b c", ["a|b|c a|b|c"])
  var book = Casebook(lab)
  book.catch_up(0, [
    :lost(0, [3, 2]),
    :lost(0, [2, 0]),
    :lost(0, [0, 2]),
    :lost(0, [3, 2]),
    :lost(0, [2, 1]),
    passes([1, 2]),
  ])
  expect book.models_without_result(lab, 0) == [["c", "b"], ["b", "a"]]
}

test "failures that a bad phone accounts for take their turn in that list" {
  lab = lab_of("a a b c d e f", ["a|b|c|d|e|f"])
  var book = Casebook(lab)
  book.catch_up(0, [
    :lost(0, [3]),
    fails_on([0]),
    :lost(0, [4]),
    :lost(0, [2]),
    bad(0),
    fails_on([3]),
    fails_on([5]),
    :lost(0, [1]),
    passes([4]),
    :lost(0, [6]),
    bad(3),
    bad(5),
  ])
  expect book.verdict_on(lab, 0) == :passed
  expect book.models_without_result(lab, 0) == [["c"], ["a"], ["b"], ["e"], ["f"]]
}

// Phone 0 passes the known good test after a failure on these phones, and fails it after the next.
fn doubted(phones: [PhoneId]) -> List<Fact> {
  [fails_on(phones)] + phones.map(phone => good(phone)) + [fails_on([0]), bad(0)]
}

test "a failure in doubt doesn't blame the app" {
  facts = [fails_on([1]), good(1)] + doubted([0])
  expect verdict_after(facts) == :app_failure
  expect verdict_after(facts, strict_lab) == :inconclusive
  expect verdict_after(facts + [passes([2])], strict_lab) == :inconclusive
  expect verdict_after(facts + [fails_on([2]), good(2)], strict_lab) == :app_failure
}

test "a failure in doubt is cleared only by a pass on the same model for each need" {
  expect verdict_after(doubted([0]), strict_lab) == :inconclusive
  expect verdict_after(doubted([0]) + [passes([1])], strict_lab) == :passed
  expect verdict_after([passes([1])] + doubted([0]), strict_lab) == :passed
  expect verdict_after(doubted([0]) + [passes([4])], strict_lab) == :inconclusive
  expect verdict_after(doubted([0, 4]) + [passes([1, 5])], strict_lab) == :passed
  expect verdict_after(doubted([0, 4]) + [passes([5, 1])], strict_lab) == :inconclusive
  expect verdict_after(doubted([0, 4]) + [passes([1, 2]), passes([5, 4])], strict_lab)
    == :inconclusive
}
