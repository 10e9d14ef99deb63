// Finds the tricks that a side can be sure of from its trumps, in a game where a player may always
// trump and never has to.
//
// It solves a much smaller game, which is no better for that side than the real one. Only the
// trumps have ranks. If a trick has no trump, the opponents choose who takes it.
import /src/cards { Card, Cards }
import /src/game { Game, Hands, Seat, Side, live, seat_count }
import /src/hashing { golden }

// The small game is only worth solving with this many trumps at most, and this many more trumps
// than tricks. It settles fewer positions where trumps have to be followed, so there the limit is
// lower.
const most_trumps = 12
const most_surplus = 2
const most_followed = 7

const cache_bits = 15

// Each seat has `most_trumps` bits, with the first seat's lowest. The lowest trump is rank 0.
type Holdings = u64

const every_seat: Holdings = 0x001_001_001_001

inline fn holding(holdings: Holdings, seat: Seat) -> Cards {
  (holdings >> (most_trumps * seat)) & cards.below(most_trumps)
}

// Takes out some ranks, and moves the higher ones down.
inline fn without(holdings: Holdings, ranks: Cards) -> Holdings {
  var rest = holdings
  cards.each_card(ranks, rank => { rest = without_rank(rest, rank) })
  rest
}

inline fn without_rank(holdings: Holdings, rank: Card) -> Holdings {
  // Each seat keeps its other trumps in order, and gets none of its neighbor's.
  claim if rank < most_trumps and holdings >> (most_trumps * seat_count) == 0 {
    result >> (most_trumps * seat_count) == 0 and every seat in 0..4 {
      held = holding(holdings, seat)
      holding(result, seat) == (held & cards.below(rank)) | ((held & cards.above(rank)) >> 1)
    }
  } by bits

  lower = cards.below(rank) * every_seat
  (holdings & lower) | ((holdings & ~lower & ~(every_seat << rank)) >> 1)
}

// Whether `side` can take `needed` of the tricks that are left. If the opponents have passed in a
// loose search, they never run out of other cards to play.
data Puzzle { holdings: Holdings, tricks_left: Int, side: Side, needed: Int, is_loose: Bool }

inline fn Puzzle.key(self, leader: Seat) -> u64 {
  details = ((@tricks_left * 32 + @needed) * seat_count + leader) * 2 + Int(@side == :first)
  (@holdings << 15) | (u64(details) << 2) | (u64(@is_loose) << 1)
}

// The cache can't take one puzzle for another or for an empty entry, and its answer bit is free.
pub proof fn keys_tell_puzzles_apart(one: Puzzle, leader: Seat, other: Puzzle, other_leader: Seat) {
  require one.is_in_range(), other.is_in_range()
  claim one.key(leader) & 1 == 0 and one.key(leader) != 0
  claim if one.key(leader) == other.key(other_leader) { one == other and leader == other_leader }
}

spec fn Puzzle.is_in_range(self) -> Bool {
  @holdings >> (most_trumps * seat_count) == 0
    and 0 <= @tricks_left <= game.max_hand
    and 1 <= @needed <= game.max_hand
}

// The ranks of the trumps on the table, and who has played the highest of them.
data Table { turn: Seat, winner: Seat, trumps: Cards = 0, is_trump_led: Bool = false }

pub type TrumpGame {
  sides: [Side; seat_count],
  trumps: Cards,
  must_follow: Bool,

  // Each is a puzzle's key, plus 1 if the answer is yes. A new one replaces any that's in its
  // place.
  cache: List<u64>,
}

// Returns none if the small game doesn't apply under these rules.
pub fn TrumpGame.new(game: Game) -> TrumpGame? {
  rules = game.rules
  if game.trumps == 0 or rules.follow == :suit or rules.void == :trump or rules.beat == :always {
    return none
  }

  TrumpGame {
    sides: game.sides,
    trumps: game.trumps,
    must_follow: rules.follow != :any_card,
    cache: List.filled(1 << cache_bits, u64(0)),
  }
}

// Returns true only if a side is sure of some tricks. That may depend on the rank of every trump.
// The position is between tricks, with its ranks closed up.
pub inline fn TrumpGame.is_sure(
  edit self,
  hands: Hands,
  tricks_left: Int,
  leader: Seat,
  side: Side,
  needed: Int,
) -> Bool {
  trumps = live(hands) & @trumps
  most = if @must_follow { most_followed } else { min(most_trumps, tricks_left + most_surplus) }
  if trumps == 0 or trumps.count_ones() > most { return false }
  var holdings: Holdings = 0
  for seat, hand in hands {
    holdings |= ((hand & trumps) >> cards.lowest(trumps)) << (most_trumps * seat)
  }

  is_loose = live(hands).count_ones() > seat_count * tricks_left
  @solve(Puzzle { holdings, tricks_left, side, needed, is_loose }, leader)
}

inline fn TrumpGame.solve(edit self, puzzle: Puzzle, leader: Seat) -> Bool {
  key = puzzle.key(leader)
  at = Int((key *% golden) >> (64 - cache_bits))
  if @cache[at] | 1 != key | 1 {
    is_solved = @play(puzzle, Table { turn: leader, winner: leader }, 0)
    @cache[at] = key | u64(is_solved)
  }

  @cache[at] & 1 == 1
}

// `place` is how many cards are on the table.
fn TrumpGame.play(edit self, puzzle: Puzzle, table: Table, place: Int) -> Bool {
  if place == seat_count { return @after_trick(puzzle, table) }
  is_own = @sides[table.turn] == puzzle.side
  held = holding(puzzle.holdings, table.turn)
  passed_on = Table { ..table, turn: game.next_seat(table.turn) }

  is_bound = @must_follow and table.is_trump_led and held != 0
  has_plain_card = held.count_ones() < puzzle.tricks_left or (puzzle.is_loose and not is_own)
  if has_plain_card and not is_bound and @play(puzzle, passed_on, place + 1) == is_own {
    return is_own
  }

  // The side only plays a trump too low if it has no higher one, as some rules require.
  higher = if table.trumps == 0 { held } else { held & cards.above(cards.highest(table.trumps)) }
  var untried = held & ~(held << 1)
  if is_own {
    untried &= if higher != 0 { higher } else { ~(held - u64(held != 0)) }
  }

  while untried != 0 {
    trump = cards.only(cards.lowest(untried))
    next = Table {
      ..passed_on,
      winner: if trump > table.trumps { table.turn } else { table.winner },
      trumps: table.trumps | trump,
      is_trump_led: table.is_trump_led or place == 0,
    }

    if @play(puzzle, next, place + 1) == is_own { return is_own }
    untried &= ~trump
  }

  not is_own
}

inline fn TrumpGame.after_trick(edit self, puzzle: Puzzle, table: Table) -> Bool {
  holdings = without(puzzle.holdings, table.trumps)
  var own_trumps = 0
  for seat, side in @sides {
    if side == puzzle.side { own_trumps += holding(holdings, seat).count_ones() }
  }

  for winner, side in copy @sides {
    if table.trumps != 0 and winner != table.winner { continue }
    needed = puzzle.needed - Int(side == puzzle.side)
    if needed <= 0 { continue }
    rest = Puzzle { ..puzzle, holdings, tricks_left: puzzle.tricks_left - 1, needed }
    if needed > min(own_trumps, rest.tricks_left) or not @solve(rest, winner) { return false }
  }

  true
}
