// What a search has found out about a position between tricks, whose ranks have been closed up.
//
// Most proofs of a bound never depend on the ranks of the low cards. So a bound is kept with the
// cards that it does depend on, and applies to every position that has the same leader, the same
// suit lengths in each hand, and those cards in the same hands. This is Ginsberg's partition
// search.
import /src/cards { Card, Cards, has, only }
import /src/game { Hands, Seat, SuitEnds, max_hand }
import /src/rulebook

// A number of tricks that the first side is asked to take.
pub type Target = Int where 1 <= it <= max_hand

pub type TricksLeft = Int where 0 <= it <= max_hand

// The hands as a trick begins, and how many tricks the first side needs from then on. A player who
// has passed in a loose search has more cards than there are tricks left.
pub data Goal { hands: Hands, tricks_left: TricksLeft, target: Target }

// Whether the first side can reach a target. `relevant` has the cards whose ranks that depends on.
// With any card, it has all the higher ones of the same suit.
pub data Answer { is_reached: Bool, relevant: Cards }

// A card's bits in `odd` and `late` give the seat that holds it.
pub data Query { odd: Cards, late: Cards, target: Target }

pub inline fn Query.new(hands: Hands, target: Target) -> Query {
  Query { odd: hands[1] | hands[3], late: hands[2] | hands[3], target }
}

// Nearly all of the program's memory holds these, so they have no padding. There are two words,
// which are a query's `odd` and `late` for just the relevant cards. The first also has a marker in
// each suit, on the bit below its relevant cards. There's always room for that, since who holds a
// suit's lowest card follows from the suit lengths and who holds the others.
//
// The last byte is the target, with `max_hand` added if it was missed.
pub type Bound { bytes: [u8; 17] = [0; 17] }

pub fn Bound.blank() -> Bound { Bound {} }

pub inline fn Bound.new(ends: SuitEnds, query: Query, answer: Answer) -> Bound {
  // With a gap in a suit's relevant cards, there would be two markers in it.
  require ends.are_highest(answer.relevant)

  relevant = answer.relevant & ~ends.bottoms
  markers = ((relevant >> 1) | ends.tops) & ~relevant
  var bound = Bound {}
  bound.bytes.store_le64(0, (query.odd & relevant) | markers)
  bound.bytes.store_le64(8, query.late & relevant)
  bound.bytes[16] = u8(query.target + if answer.is_reached { 0 } else { max_hand })
  bound
}

// Returns the answer to a query with the same suit lengths and leader, if this bound gives it.
pub inline fn Bound.answer(self, ends: SuitEnds, query: Query) -> Answer? {
  marked = @bytes.load_le64(0)

  // In each suit, the subtraction flips the marker and all the bits below it.
  irrelevant = marked ^ (marked - ends.bottoms)
  differing = (marked ^ query.odd) | (@bytes.load_le64(8) ^ query.late)
  if differing & ~irrelevant != 0 { return none }

  // This range has the higher targets that were reached, and then the lower ones that were missed.
  code = Int(@bytes[16])
  if not query.target <= code <= query.target + max_hand { return none }
  Answer { is_reached: code <= max_hand, relevant: ~irrelevant }
}

// Packing loses nothing and adds nothing. A bound answers just the queries that have its relevant
// cards in the same hands, with an easier target if it was reached, or a harder one if it wasn't.
pub proof fn answers_what_it_knows(ends: SuitEnds, known: Query, answer: Answer, asked: Query) {
  require ends.are_highest(answer.relevant)

  spec relevant = answer.relevant & ~ends.bottoms
  spec is_same = ((known.odd ^ asked.odd) | (known.late ^ asked.late)) & relevant == 0
  spec follows = if answer.is_reached {
    asked.target <= known.target
  } else {
    asked.target >= known.target
  }

  claim Bound(ends, known, answer).answer(ends, asked)
    == if is_same and follows { Answer { ..answer, relevant } } else { none }

  markers_are_found(ends, answer.relevant, known.odd)
}

proof fn markers_are_found(ends: SuitEnds, highest: Cards, odd: Cards) {
  require ends.are_highest(highest)

  spec relevant = highest & ~ends.bottoms
  spec marked = (odd & relevant) | (((relevant >> 1) | ends.tops) & ~relevant)
  claim marked >= ends.bottoms and marked ^ (marked -% ends.bottoms) == ~relevant by bits
}

// Two queries agree about a card exactly when the same seat holds it.
pub proof fn query_names_the_holder(
  one: Hands,
  other: Hands,
  target: Target,
  card: Card,
  seat: Seat,
) {
  require rulebook.are_apart(one),
    rulebook.are_apart(other),
    has(one[seat], card),
    has(game.live(other), card)

  spec (known, asked) = (Query(one, target), Query(other, target))
  claim has(other[seat], card) == not has((known.odd ^ asked.odd) | (known.late ^ asked.late), card)
}

// A bound leaves out a suit's lowest card, as its holder follows from the rest and the lengths.
pub proof fn lowest_card_follows(one: Cards, other: Cards, card: Card) {
  require one.count_ones() == other.count_ones(), one & ~only(card) == other & ~only(card)
  claim one == other

  count_without(one, card)
  count_without(other, card)
}

proof fn count_without(holding: Cards, card: Card) {
  claim holding.count_ones() == (holding & ~only(card)).count_ones() + Int(has(holding, card))
}
