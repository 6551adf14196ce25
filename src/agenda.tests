import ./board { Board, Booking, Plan }
import ./journal { Check }
import ./lab { Outcome, PhoneId, Probation }
import ./phone { State }
import ./samples { lab_of }

const small_lab = Lab {
  ..lab_of("a a b", ["a", "b", "a a"]),
  probation: Probation { strikes: 9, rounds: 2 },
}

const away = State.away(:interrupted(:suspect))

data Reader { agenda: Agenda = Agenda(small_lab), book: Casebook = Casebook(small_lab) }

// Returns the jobs that are open after this news.
fn Reader.hear(
  edit self,
  states: [State],
  news: [Fact] = [],
  board: Board = Board.new(),
) -> List<JobId> {
  @book.catch_up(@book.fact_count, news)
  snapshot = Snapshot { taken_at: 0, live_hosts: [], states, board, leases: Map() }
  @agenda.review(small_lab, @book, snapshot, news)
  @agenda.open_jobs
}

fn checked(phone: PhoneId, outcome: Outcome) -> Fact { :checked(phone, Check { outcome }) }

const two_failures: List<Fact> = [
  :ran(0, [0], :failed),
  checked(0, :passed),
  :ran(0, [1], :failed),
  checked(1, :passed),
]

test "a job is set aside when it's finished, and while its phones are gone" {
  var reader = Reader {}
  expect reader.hear([:ready, :ready, :ready]) == [1, 2, 0]
  expect reader.hear([:ready, away, :ready]) == [1, 0]
  expect reader.hear([:ready, :ready, :ready]) == [1, 2, 0]
  expect reader.hear([:ready, :ready, :ready], [:ran(1, [2], :passed)]) == [2, 0]
  expect reader.hear([:ready, :ready, :ready], two_failures) == [2]
}

test "an app failure is opened again if its phone is withdrawn, even while it seemed to be away" {
  var reader = Reader {}
  expect reader.hear([:ready, away, :ready], two_failures + [:ran(2, [0, 1], :failed)]) == [1]
  expect reader.hear([:ready, :withdrawn, :ready], [checked(1, :failed)]) == [1, 0]
}

test "a job is set aside if its suspect passes the known good test while it seemed to be away" {
  var reader = Reader {}
  expect reader.hear([:ready, away, :ready], two_failures[..3]) == [1, 0]
  expect reader.hear([:ready, :away(:idle(9)), :ready], two_failures[3..]) == [1]
}

test "a job that has a place is open, though it's no longer due a run" {
  states = [State.ready, :ready, :ready]
  var reader = Reader {}, board = Board.new()
  expect reader.hear(states, two_failures) == [1, 2]
  newcomer = Booking { job: 0, host: 0, slots: [Slot { models: ["a"] }], phones: [0] }
  expect board.apply(small_lab, states, Plan { newcomer })
  expect reader.hear(states, board: board) == [1, 2, 0]
}
