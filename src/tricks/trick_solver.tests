import /src/deal
import /src/model { Sample }

// How many positions one worker looks at, to find the tricks of a whole deal.
fn work_for(sample: Sample) -> Int {
  plenty = 1_000_000_000
  given = deal.parse(sample.file())
  var worker = Worker(0, given.game, given.start.hands, Settings {})
  worker.ranges = [Range(0, given.start.tricks_left())]
  worker.searcher.begin_round(plenty)
  worker.answer(Bounds.new(1000), Question { position: given.start, taken: 0 }, 0)
  plenty - worker.searcher.allowance
}

test "a deal of one suit takes the same work, however its game is described" (seed: Int) {
  // The pack has a second suit, which isn't dealt. So it makes no difference if that's trumps.
  plain = Sample { ..Sample.random(seed, 5, suits: 1), suit_count: 2, trump: [none, 1][seed & 1] }
  beat = if plain.beat == "in-trumps" { "optional" } else { plain.beat }
  expect work_for(plain) == work_for(Sample { ..plain, trump: 0, beat })
}
