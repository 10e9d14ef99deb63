// Finds the points of many positions from one deal, on several cores.
//
// Each question goes whole to whichever searcher is free. They have a table each and share nothing,
// so together they do about half as much work again as one would.
import parallel
import /src/game { Game, Hands }
import /src/question { Question, are_exact, are_from }
import ./point_search { PointSearcher }

// `shelf_slots` is how far each shelf of a table may grow.
pub data Settings { shelf_slots: Int = 1 << 18 }

// The prover can't follow a value from one core to another, so these two say what they're about.
type Asked { game: Game, dealt: Hands, questions: [Question] }
  claim are_from(@game, @dealt, @questions)

type Answer { game: Game, question: Question, total: Int }
  claim @total == @question.exact_total(@game)

data Job { searcher: PointSearcher, index: Int, guess: Int }
data Done { searcher: PointSearcher, index: Int, answer: Answer }

// `latest` is the last total that was found, which is the guess for the next question.
data Agenda { idle: List<PointSearcher>, begun: Int = 0, latest: Int, answers: List<Answer?> }

// Returns the points that the first side takes in all, for each question.
pub fn solve(
  game: Game,
  dealt: Hands,
  questions: [Question],
  worker_count: Int,
  settings: Settings,
) -> List<Int> {
  proved require are_from(game, dealt, questions)
  claim are_exact(game, questions, result)

  first = questions.first() else return []
  asked = Asked { game, dealt, questions }
  ended = parallel.work_through(
    Agenda {
      idle: List.filled(worker_count, PointSearcher.new(game, dealt, settings.shelf_slots)),
      latest: first.taken + first.position.at_stake(game) / 2,
      answers: List<Answer?>.filled(questions.size, none),
    },
    at_once: worker_count,
    next: (edit agenda) => agenda.next_job(),
    run: (take job) => asked.run(job),
    finish: (edit agenda, take done) => agenda.add(done),
  )

  var totals = List<Int>()
  for i, question in questions {
    answer = ended.answers[i] else panic("each question has an answer")
    if answer.game != game or answer.question != question { panic("the answers were mixed up") }
    totals.push(answer.total)
  }

  totals
}

fn Agenda.next_job(edit self) -> Job? {
  if @begun == @answers.size { return none }
  searcher = @idle.pop() else panic("there's a searcher for each job that's running")
  @begun += 1
  Job { searcher, index: @begun - 1, guess: @latest }
}

fn Asked.run(self, take job: Job) -> Done {
  var searcher = take job.searcher
  if searcher.game != @game or searcher.dealt != @dealt {
    panic("the searcher is for another deal")
  }

  question = @questions[job.index]
  total = question.taken + searcher.solve(question.position, job.guess - question.taken)
  Done { searcher, index: job.index, answer: Answer { game: @game, question, total } }
}

fn Agenda.add(edit self, take done: Done) {
  @latest = done.answer.total
  @answers[done.index] = done.answer
  @idle.push(take done.searcher)
}
