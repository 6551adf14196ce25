// The planning order, and the run that each job could have now. A host plans at every tick, so that
// is worked out again only when there's news that could change it.
import ./board { Slot, usual_slots }
import ./casebook { Casebook }
import ./journal { Fact }
import ./lab { JobId, Lab }
import ./messages { Snapshot }
import ./phone { State }
import ./planner { can_fill }
import ./retry

// Runs with the same slots are of one kind. So where one is turned down, a long queue of the others
// can be skipped.
pub type Kind = Size

pub type Agenda {
  pub readonly ranks: List<Size>,  // Each job's position in the order.

  // The kind of run that each job could have now. It's none if the job is finished or can't run.
  pub readonly next_kinds: List<Kind?>,

  // In order, every job that has a place or could run. The others are set aside.
  pub readonly open_jobs: List<JobId> = [],
  order: List<JobId>,
  is_open: List<Bool>,
  kinds: Set<List<Slot>> = Set(),  // A kind is a position in this set, which only grows.
  first_kinds: List<Kind> = [],    // The kind of each job's first run.
  in_service: List<Bool>? = none,  // For each phone, as of the last review.
}

pub fn Agenda.new(lab: Lab) -> Agenda {
  order = hardest_first(lab)
  var ranks = List<Size>.filled(lab.jobs.size, 0)
  for rank, job in order { ranks[job] = rank }

  next_kinds = List<Kind?>.filled(lab.jobs.size, none)
  var agenda = Agenda { ranks, next_kinds, order, is_open: List.filled(lab.jobs.size, false) }
  var kinds_by_needs = Map<List<List<Text>>, Kind>()
  for id, job in lab.jobs {
    kind = kinds_by_needs.get_or_insert_by(job.needs, () => agenda.kind_for(usual_slots(lab, id)))
    agenda.first_kinds.push(kind)
  }

  agenda
}

// The jobs with the fewest phones to choose from come first, and of those the ones that need most.
fn hardest_first(lab: Lab) -> List<JobId> {
  difficulty = lab.jobs.map(job => {
    choices = job.needs.map(models => lab.phones.count(phone => models.has(phone.model)))
    (choices.min() else panic("a job needs a phone"), -job.needs.size)
  })

  List<JobId>.filled_by(lab.jobs.size, job => job).sorted_by(job => difficulty[job])
}

pub fn Agenda.slots_of(self, kind: Kind) -> [Slot] { @kinds.key_at(kind) }

// Adds a kind for these slots, if they're new.
fn Agenda.kind_for(edit self, take slots: List<Slot>) -> Kind {
  if @kinds.position(slots) is some(kind) { return kind }
  @kinds.put(slots)
  @kinds.size - 1
}

// `news` is what the casebook has read since the last review.
pub fn Agenda.review(edit self, lab: Lab, book: Casebook, snapshot: Snapshot, news: [Fact]) {
  in_service = snapshot.states.map(state => state.is_in_service())
  jobs = if @in_service == in_service { @affected_by(news, snapshot) } else { copy @order }
  @in_service = in_service
  if jobs.is_empty() { return }

  @update_next_kinds(lab, snapshot.states, book, jobs)
  for job in jobs { @is_open[job] = @next_kinds[job] is not none }
  for job, _ in snapshot.board.bookings { @is_open[job] = true }
  @open_jobs = @order.filter(job => @is_open[job])
}

// The jobs that need another look, if the same phones are in service as before.
fn Agenda.affected_by(self, news: [Fact], snapshot: Snapshot) -> List<JobId> {
  var jobs = snapshot.board.bookings.keys().filter(job => not @is_open[job])
  for fact in news {
    match fact {
      :ran(job, _, _) | :lost(job, _) => jobs.push(job)

      // Between two reviews, a phone that was away can come back, be checked and be gone again.
      :checked(phone, _) => if not snapshot.states[phone].is_in_service() { return @order }
    }
  }

  jobs
}

// A retry only narrows a job's first slots. So one look at the phones for each kind settles every
// job that lacks them, and every job that has yet to run.
fn Agenda.update_next_kinds(edit self, lab: Lab, states: [State], book: Casebook, jobs: [JobId]) {
  var answers = List<Bool?>.filled(@kinds.size, none)
  for job in jobs {
    first = @first_kinds[job]
    has_phones = answers[first] else can_fill(lab, states, @slots_of(first))
    answers[first] = has_phones
    @next_kinds[job] = if not has_phones {
      none
    } else if book.has_no_run_or_loss_of(job) {
      first
    } else {
      retry.runnable_slots(lab, states, book, job).map(slots => @kind_for(slots))
    }
  }
}

// A set of the kinds that an agenda has so far. It has a flag for each, since hosts look up every
// open job at every tick, and a Set would be too slow.
pub type KindSet { flags: List<Bool> }

pub fn KindSet.new(agenda: Agenda) -> KindSet {
  KindSet { flags: List.filled(agenda.kinds.size, false) }
}

pub fn KindSet.add(edit self, kind: Kind) { @flags[kind] = true }
pub fn KindSet.has(self, kind: Kind) -> Bool { @flags[kind] }
