import ./board { usual_slots }
import ./brute_force { can_seat }
import ./samples { lab_of }

fn idle_planner(lab: Lab) -> Planner { Planner(lab, lab.phones.map(_ => State.ready), Board.new()) }

fn Planner.book_job(edit self, lab: Lab, job: JobId) -> Plan? {
  @book(lab, job, 0, usual_slots(lab, job))
}

test "a job that could use either leaves the rare model alone, unless only that is idle" {
  lab = lab_of("fold pixel pixel", ["fold|pixel"])
  var idle = idle_planner(lab)
  expect idle.book_job(lab, 0)?.newcomer?.phones == [1]

  var busy = Planner(lab, [:ready, :checking(none), :checking(none)], Board.new())
  expect busy.book_job(lab, 0)?.newcomer?.phones == [0]
}

test "two waiting jobs shift along a chain to free the rare phone" {
  lab = lab_of("fold pixel moto", ["fold|pixel", "pixel|moto", "fold"])
  var planner = idle_planner(lab)
  expect planner.book_job(lab, 0) is not none and planner.book_job(lab, 1) is not none
  expect planner.room == 1
  expect planner.book_job(lab, 2)?.shifts
    == [Shift { job: 0, from: [0], to: [1] }, Shift { job: 1, from: [1], to: [2] }]
  expect planner.room == 0
}

test "a pair that can get only one phone gets none, and shifts nobody" {
  lab = lab_of("fold pixel", ["fold|pixel", "fold pixel"])
  var planner = idle_planner(lab)
  expect planner.book_job(lab, 0) is not none
  before = copy planner.board
  expect planner.book_job(lab, 1) is none and planner.board == before
}

test "a waiting pair moves only if it can then start" {
  lab = lab_of("fold pixel pixel", ["fold pixel"])
  var planner = idle_planner(lab)
  expect planner.book_job(lab, 0)?.newcomer?.phones == [0, 1]
  expect planner.hurry(lab, 0) is none

  var fold_is_busy = Planner(lab, [:checking(none), :checking(none), :ready], planner.board)
  expect fold_is_busy.hurry(lab, 0) is none

  var pixel_is_busy = Planner(lab, [:ready, :checking(none), :ready], planner.board)
  expect pixel_is_busy.hurry(lab, 0)?.shifts == [Shift { job: 0, from: [0, 1], to: [0, 2] }]
}

test "a place that a pair lacks isn't handed on by a shift" {
  lab = lab_of("fold pixel moto", ["fold|moto", "fold pixel", "fold", "moto"])
  var planner = idle_planner(lab)
  expect planner.book_job(lab, 0)?.newcomer?.phones == [0]
  planner.leave_room_for(lab, usual_slots(lab, 1))
  expect planner.room == 1 and planner.book_job(lab, 2) is none
  expect planner.book_job(lab, 3)?.newcomer?.phones == [2]
}

test "a job hurries into a pair's empty place only if it leaves one that's as good" {
  model = each("pixel", "moto")
  lab = lab_of("{model} pixel fold", ["pixel|moto", "fold pixel"])
  var earlier = Planner(lab, [:ready, :checking(none), :ready], Board.new())
  expect earlier.book_job(lab, 0)?.newcomer?.phones == [0]

  var planner = Planner(lab, [:checking(none), :ready, :ready], earlier.board)
  ahead = [Unplaced { job: 1, slots: usual_slots(lab, 1) }]
  expect (planner.hurry(lab, 0, ahead) is not none) == (model == "pixel")
}

test "a job doesn't hurry into one pair's empty place by leaving one for another pair" {
  lab = lab_of("moto pixel fold se", ["pixel|moto", "fold pixel", "se moto"])
  var earlier = Planner(lab, [:ready, :checking(none), :ready, :ready], Board.new())
  expect earlier.book_job(lab, 0)?.newcomer?.phones == [0]

  var planner = Planner(lab, [:checking(none), :ready, :ready, :ready], earlier.board)
  pairs: List<JobId> = each([1, 2], [2, 1], [2])
  ahead = pairs.map(job => Unplaced { job, slots: usual_slots(lab, job) })
  expect (planner.hurry(lab, 0, ahead) is none) == pairs.has(1)
}

table Need | text: Str {
  a        | "a"
  b        | "b"
  c        | "c"
  a_or_b   | "a|b"
  b_or_c   | "b|c"
  c_or_d   | "c|d"
  pair     | "a|d b|c"
  twins    | "a|b a|b"
}

type Model = a | b | c | d
type Models = List<Model> where it.size <= 6

test "a job is booked exactly when some arrangement has room" (models: Models, needs: List<Need>) {
  lab = lab_of(models.map(model => model.name).join(" "), needs.map(need => need.text))
  free = lab.phones.map(phone => phone.model)
  var planner = idle_planner(lab), seated = List<List<Text>>()
  for id, job in lab.jobs {
    slots = usual_slots(lab, id)
    expect can_fill(lab, planner.states, slots) == can_seat(job.needs, free)

    fits = can_seat(seated + job.needs, free)
    expect (planner.book(lab, id, 0, slots) is not none) == fits
    if fits { seated.extend(job.needs) }
  }
}
