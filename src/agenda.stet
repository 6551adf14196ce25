// The planning order, and which of its jobs are worth a look. A host plans at every tick, so a job
// that's finished or can't run is set aside until there's news that could change that.
import ./board { Board }
import ./casebook { Casebook, Fact }
import ./lab { JobId, Lab }
import ./messages { Snapshot }
import ./retry

// Jobs with the same needs are of one kind. The kinds are numbered from 0.
type Kind = Size

pub type Agenda {
  pub readonly ranks: List<Size>,  // Each job's position in the order.
  pub readonly kinds: List<Kind>,  // Each job's kind.
  pub readonly kind_count: Size,

  // In order, every job that has a place, or is due a run that the phones in service could give it.
  pub readonly open_jobs: List<JobId> = [],
  order: List<JobId>,
  is_open: List<Bool>,
  in_service: List<Bool>? = none,  // For each phone, as of the last review.
}

pub fn Agenda.new(lab: Lab) -> Agenda {
  order = hardest_first(lab)
  var ranks = List<Size>.filled(lab.jobs.size, 0)
  for rank, job in order { ranks[job] = rank }

  var numbers = Map<List<List<Text>>, Kind>(), kinds = List<Kind>()
  for job in lab.jobs {
    next = numbers.size
    kinds.push(numbers.get_or_insert(job.needs, next))
  }

  is_open = List.filled(lab.jobs.size, false)
  Agenda { ranks, kinds, kind_count: numbers.size, order, is_open }
}

// The jobs with the fewest phones to choose from come first, and of those the ones that need most.
fn hardest_first(lab: Lab) -> List<JobId> {
  difficulty = lab.jobs.map(job => {
    choices = job.needs.map(models => lab.phones.count(phone => models.has(phone.model)))
    (choices.min() else panic("a job needs a phone"), -job.needs.size)
  })

  List<JobId>.filled_by(lab.jobs.size, job => job).sorted_by(job => difficulty[job])
}

// `news` is what the casebook has read since the last review.
pub fn Agenda.review(edit self, lab: Lab, book: Casebook, snapshot: Snapshot, news: [Fact]) {
  in_service = snapshot.states.map(state => state.is_in_service())
  jobs = if @in_service == in_service { @affected_by(news, snapshot.board) } else { copy @order }
  @in_service = in_service
  if jobs.is_empty() { return }

  // Jobs of one kind have the same slots until they've run, so one answer does for all of those.
  var answers = Map<Kind, Bool>()
  for job in jobs {
    @is_open[job] = if book.has_no_run_of(job) {
      answers.get_or_insert_by(@kinds[job], () => {
        retry.runnable_slots(lab, snapshot.states, book, job) is not none
      })
    } else {
      retry.runnable_slots(lab, snapshot.states, book, job) is not none
    }
  }

  for job, _ in snapshot.board.bookings { @is_open[job] = true }
  @open_jobs = @order.filter(job => @is_open[job])
}

// The jobs that may have to be opened or set aside, if the same phones are in service as before.
fn Agenda.affected_by(self, news: [Fact], board: Board) -> List<JobId> {
  var jobs = board.bookings.keys().filter(job => not @is_open[job])
  for fact in news {
    match fact {
      :ran(job, _, _) | :lost(job, _) => jobs.push(job)

      // A phone that was away can come back and be withdrawn between two reviews.
      :checked(_, check) => if check.outcome is :failed { return @order }
    }
  }

  jobs
}
