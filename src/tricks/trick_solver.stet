// Finds the tricks of many positions from one deal, on several cores.
//
// The work goes in rounds of a few milliseconds. In a round, each worker searches with the shared
// table, which nobody changes, and writes what it finds in its own journal. Then the journals are
// added to the table, so the search needs no locks. One that's paused begins again, and is quickly
// back where it was, since all that it finished is in the table or the journal.
import parallel
import /src/game { Game, Hands }
import /src/question { Question }
import ./bound { Target }
import ./bounds { Bounds }
import ./journal { Journal }
import ./policy { Policy }
import ./range { Range }
import ./search { Paused, Searcher, Trail }

pub data Settings {
  shift: Int = 6000,           // How many positions each worker looks at in a round, at least.
  capacity: Int = 16_000_000,  // How many bounds the table has when it forgets the cheapest.

  // With fewer tricks left, nobody tries passing. Tests lower it, to reach that in small deals.
  pass_from: Int = search.usually_pass_from,
}

// Returns the tricks that the first side takes in all, for each question.
pub fn solve(
  game: Game,
  dealt: Hands,
  questions: [Question],
  worker_count: Int,
  settings: Settings,
) -> List<Int> {
  claim result.size == questions.size
  claim every i in 0..questions.size {
    0 <= result[i] - questions[i].taken <= questions[i].position.tricks_left()
  }

  var ranges = questions.map(question => Range(question.taken, question.position.tricks_left()))
  var bounds = Bounds.new(settings.capacity)
  var workers: List<Worker> = [Worker(0, game, dealt, settings)]
  spec first = ranges
  loop {
    invariant are_within(ranges, first)

    assign(edit workers, ranges)
    workers = run_round(workers, bounds, questions, settings.shift)
    for worker in workers { narrow(edit ranges, worker.ranges) }

    if not ranges.any(range => range.is_open()) { return ranges.map(range => range.at_least) }
    var journals = List<read Journal>()
    for worker in workers { journals.push(worker.searcher.journal) }
    bounds.absorb(journals)

    // A small deal is over before any thread has had to start.
    while workers.size < worker_count { workers.push(Worker(workers.size, game, dealt, settings)) }
  }
}

spec fn are_within(inner: [Range], outer: [Range]) -> Bool {
  inner.size == outer.size and every i, range in inner {
    outer[i].at_least <= range.at_least <= range.at_most <= outer[i].at_most
  }
}

// Adds what a worker has found. A contradiction means that the search has a bug, and then no answer
// is better than a wrong one.
fn narrow(edit ranges: [Range], found: [Range]) {
  claim are_within(ranges, old ranges)

  for i, edit range in ranges {
    range = range.overlap(found[i]) else panic("two workers disagree about a position")
  }
}

// A question to work on, which may be another worker's.
data Job { question: Int, is_helping: Bool = false }

type Worker {
  number: Int,
  searcher: Searcher,
  ranges: List<Range> = [],
  jobs: List<Job> = [],
  unfinished: Job? = none,
}

fn Worker.new(number: Int, game: Game, dealt: Hands, settings: Settings) -> Worker {
  same = game.normalized()
  Worker { number, searcher: Searcher.new(same, dealt, Policy.for_game(same), settings.pass_from) }
}

// Each worker keeps the question that it has begun, and then has a share of the others. In case it
// runs out, it's also given the other workers' questions to help with.
fn assign(edit workers: [Worker], ranges: [Range]) {
  var begun = List<Int>(), trails = List<Trail>()
  for edit worker in workers {
    worker.searcher.earlier_trails = trails
    trails.push(worker.searcher.trail)
    worker.ranges = ranges
    worker.jobs.clear()
    job = worker.unfinished else continue
    if job.is_helping or not ranges[job.question].is_open() { continue }
    worker.jobs.push(job)
    begun.push(job.question)
  }

  for question, range in ranges {
    if not range.is_open() or begun.has(question) { continue }
    idlest = workers.find_min_by(worker => worker.jobs.size) else panic("there's a worker")
    if workers[idlest].jobs.is_empty() { begun.push(question) }
    workers[idlest].jobs.push(Job { question })
  }

  var helpers = 0
  for edit worker in workers {
    helpers += Int(worker.jobs.is_empty())
    for i in 0..begun.size {
      worker.jobs.push(Job { question: begun[(helpers + i) % begun.size], is_helping: true })
    }
  }
}

// Workers go at different speeds. So that few have to wait at the end of a round, it has some short
// extra shifts, for whoever is free first.
data Round { waiting: List<Worker>, extra_shifts: Int, done: List<Worker> = [] }

fn run_round(
  take workers: List<Worker>,
  bounds: Bounds,
  questions: [Question],
  shift: Int,
) -> List<Worker> {
  count = workers.size
  for edit worker in workers { worker.searcher.begin_round(shift) }
  var ended = parallel.work_through(
    Round { waiting: workers, extra_shifts: 3 * count },
    at_once: count,
    next: (edit round) => round.waiting.pop(),
    run: (take given) => {
      var worker = take given
      worker.work(bounds, questions)
      worker
    },
    finish: (edit round, take worker) => round.take_back(worker, shift / 4),
  )

  ended.done.sort_by(worker => worker.number)
  take ended.done
}

fn Round.take_back(edit self, take worker: Worker, extra_shift: Int) {
  if worker.unfinished is none or @extra_shifts == 0 { return @done.push(worker) }
  @extra_shifts -= 1
  worker.searcher.allow(extra_shift)
  @waiting.push(worker)
}

fn Worker.work(edit self, bounds: Bounds, questions: [Question]) {
  for job in copy @jobs {
    @unfinished = job
    @answer(bounds, questions[job.question], job.question) catch Paused(_) { return }
  }

  @unfinished = none
}

// Asks whether the guess can be reached, and goes up or down from there.
fn Worker.answer(edit self, bounds: Bounds, question: Question, index: Int) {
  guess = guess_for(@ranges, index)
  edit range = @ranges[index]
  while range.is_open() {
    total = guess.clamp(range.at_least + 1, range.at_most)
    target = Target(total - question.taken)
    range.learn(total, @searcher.reaches(bounds, question.position, target, total <= guess))
  }
}

// Returns the answer to the nearest question that has one.
fn guess_for(ranges: [Range], question: Int) -> Int {
  for distance in 1..ranges.size {
    for other in [question - distance, question + distance] {
      if ranges.get(other) is some(range) and not range.is_open() { return range.at_least }
    }
  }

  (ranges[question].at_least + ranges[question].at_most) / 2
}
