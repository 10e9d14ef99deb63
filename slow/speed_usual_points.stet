// Times random, finished deals in points, and exits with 1 if any misses NOTES.md's aim for it.
// Build it, and run it on four idle cores, after a change to the search for points.
import io
import random { Rng }
import /check/deals
import /src/deal { Deal }
import /src/review { review }
import /src/solver { Effort }

const deals_of_each_kind = 20
const ranks: List<Text> = "A K Q J 10 9 8 7 6 5 4 3 2".words().map(rank => copy rank)

table Kind  | hand_size: Int | aim: Duration {
  rewards   | 10             | 10s
  penalties | 10             | 10s
  hearts    | 13             | 1m
}

fn cards_of(rank: Str) -> List<Text> { "S H D C".words().map(suit => "{rank}{suit}") }

fn Kind.rules(self, edit rng: Rng) -> Text {
  if self == :hearts { return "points -1: {ranks.join("H ")}H\npoints -13: QS\n" }
  var text = "trump: {if rng.chance(0.5) { "spades" } else { "none" }}\n"
  for i, worth in [11, 10, 4, 3, 2] {
    points = if self == :rewards { worth } else { -worth }
    text.add("points {points}: {cards_of(ranks[i]).join(" ")}\n")
  }

  text
}

fn any_deal(kind: Kind, sides: Str, seed: Int) -> Deal {
  var rng = random.new(seed), pack = ranks[..kind.hand_size].flat_map(rank => cards_of(rank))
  rng.shuffle(edit pack)
  var text = "{kind.rules(edit rng)}sides: {sides}\nlead: {rng.below(4)}\n"
  for seat, hand in pack.chunks(kind.hand_size).list() {
    text.add("hand {seat}: {hand.join(" ")}\n")
  }

  unplayed = deal.parse(text)
  var position = copy unplayed.start
  for _ in pack {
    card = deals.any_card(position.legal(unplayed.game), edit rng)
    _ = position.play(unplayed.game, card)
    text.add("play: {unplayed.card_name(card)}\n")
  }

  deal.parse(text)
}

fn time_to_review(given: Deal) -> Duration {
  start = Clock.monotonic()
  _ = review(given, Effort { workers: 4 })
  Clock.monotonic() - start
}

fn main() -> u8 {
  var exit_code: u8 = 0
  for kind in Kind.all {
    for sides in ["0 2 / 1 3", "0 1 / 2 3", "0 / 1 2 3"] {
      var times = List<Duration>()
      for seed in 0..deals_of_each_kind { times.push(time_to_review(any_deal(kind, sides, seed))) }
      times.sort()
      (median, slowest) = (times[times.size / 2], times[times.size - 1])
      io.write_stdout("{kind.name}, {sides}: median {median}, slowest {slowest}, aim {kind.aim}\n")
      if slowest > kind.aim { exit_code = 1 }
    }
  }

  exit_code
}
