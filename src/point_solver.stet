// Finds the points of many positions from one deal, on several cores.
//
// Each question goes whole to whichever searcher is free. They have a table each and share nothing,
// so together they do about half as much work again as one would.
import parallel
import ./game { Game, Hands }
import ./point_search { PointSearcher }
import ./solver { Effort, Question }

data Job { searcher: PointSearcher, question: Int, total: Int }

// `latest` is the last total that was found, which is the guess for the next question.
data Agenda { idle: List<PointSearcher>, begun: Int = 0, latest: Int, totals: List<Int> }

// Returns the points that the first side takes in all, for each question.
pub fn solve(game: Game, dealt: Hands, questions: [Question], effort: Effort) -> List<Int> {
  claim result.size == questions.size

  first = questions.first() else return []
  done = parallel.work_through(
    Agenda {
      idle: List.filled(effort.workers, PointSearcher.new(game, dealt, effort.shelf_slots)),
      latest: first.taken + first.position.at_stake(game) / 2,
      totals: List.filled(questions.size, 0),
    },
    at_once: effort.workers,
    next: (edit agenda) => agenda.next_job(),
    run: (take given) => {
      var job = take given
      Question { position, taken } = questions[job.question]
      job.total = taken + job.searcher.solve(position, job.total - taken)
      job
    },
    finish: (edit agenda, take job) => {
      agenda.totals[job.question] = job.total
      agenda.latest = job.total
      agenda.idle.push(take job.searcher)
    },
  )

  List.filled_by(questions.size, i => done.totals[i])
}

fn Agenda.next_job(edit self) -> Job? {
  if @begun == @totals.size { return none }
  searcher = @idle.pop() else panic("there's a searcher for each job that's running")
  @begun += 1
  Job { searcher, question: @begun - 1, total: @latest }
}
