// Random games and deals, for comparing the search with the plain one.
//
// Some tests and scripts list seeds that were picked for their deals. Those get other deals if a
// check draws anything more, less or in another order.
import random { Rng }
import /src/cards { Cards, each_card, max_cards, only }
import /src/game {
  Beat, Follow, Game, Hands, Position, Rules, Seat, Side, Trick, Void, live, seat_count,
}
import /src/rulebook

// Half of these have no duty to trump or to beat, since that's where most shortcuts apply.
pub fn any_rules(follow: Follow, edit rng: Rng) -> Rules {
  if rng.chance(0.5) { return Rules { follow } }
  Rules { follow, void: Void.all[rng.below(2)], beat: Beat.all[rng.below(3)] }
}

pub fn any_sides(edit rng: Rng) -> [Side; seat_count] {
  seconds = if rng.chance(0.5) { [0b1010, 0b0101][rng.below(2)] } else { rng.between(1, 14) }
  var sides = [Side.first; seat_count]
  for seat, edit side in sides {
    if (seconds >> seat) & 1 == 1 { side = :second }
  }

  sides
}

// Deals hands of these sizes from suits of uneven length, of which there are one to five unless a
// count is given. The ranks are closed up, and a suit often has unused bits at its bottom, as it
// does later in a deal.
pub fn any_deal(
  rules: Rules,
  sides: [Side; seat_count],
  sizes: [Int; seat_count],
  edit rng: Rng,
  suit_count: Int? = none,
) -> (Game, Hands) {
  claim result.0.counts_tricks()

  var seats = List<Int>()
  for seat, size in sizes { seats.grow_by(size, seat) }
  rng.shuffle(edit seats)
  var lengths = List.filled(suit_count else rng.between(1, 5), 0)
  for _ in seats { lengths[rng.below(lengths.size)] += 1 }

  var hands = [Cards(0); seat_count], suit_of = [Cards(0); max_cards]
  var suits = List<Cards>(), bottom = 0
  for length in lengths {
    unused = min(rng.below(3), max_cards - bottom - seats.size)
    var suit: Cards = 0
    for card in bottom..bottom + unused + length {
      suit |= only(card)
      if card >= bottom + unused {
        hands[seats.pop() else panic("a card has a seat")] |= only(card)
      }
    }

    suit_of[bottom..bottom + unused + length].fill(suit)
    suits.push(suit)
    bottom += unused + length
  }

  trumps = if rng.chance(0.7) { suits[rng.below(suits.size)] } else { 0 }
  (Game { rules, sides, suit_of, trumps }, hands)
}

// Deals again all but the cards that are kept, so that each hand has the same suit lengths.
pub fn redealt(game: Game, hands: Hands, kept: Cards, edit rng: Rng) -> Hands {
  var again = copy hands
  game.each_suit(live(hands), (suit, _) => {
    moved = live(hands) & suit & ~kept
    var seats = List<Int>()
    for seat, edit hand in again {
      seats.grow_by((hand & moved).count_ones(), seat)
      hand &= ~moved
    }

    rng.shuffle(edit seats)
    each_card(moved, card => {
      again[seats.pop() else panic("a card has a seat")] |= only(card)
    })
  })

  again
}

// Returns the position as a trick begins with these hands.
pub fn start(game: Game, hands: Hands, leader: Seat) -> Position {
  claim rulebook.is_valid(game, result) and result.hands == hands

  if not rulebook.is_dealt(game, hands) { panic("the hands weren't fairly dealt") }
  Position { hands, trick: Trick.new(leader) }
}

pub fn any_card(options: Cards, edit rng: Rng) -> cards.Card {
  claim cards.has(options, result)

  var left = options
  for _ in 0..rng.below(options.count_ones()) {
    invariant left & ~options == 0

    left &= left - 1
  }

  cards.lowest(left)
}
