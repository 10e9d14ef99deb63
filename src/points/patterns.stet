// Two positions between tricks have the same pattern if, going up each suit, the same hands hold
// its cards. With the same leader they can be played in just the same ways, and only the cards'
// points differ. Each card goes to one side or the other, so the scores differ by no more than
// those do. In the team game, the order of the team's cards among themselves makes no difference.
part proofs/patterns

import /src/cards { Card, Cards, above, below, has, highest, lowest, max_cards, only }
import /src/game { Game, Hands, Position, Seat, Trick, live }
import /src/question { can_arise, is_within }
import /src/rulebook { are_fair, have_suits, is_valid }
import /src/symmetry
import /src/team_play { Team, rivals, score }

// In one deal, the cards that are left say what's in each hand.
pub spec fn position_of(dealt: Hands, left: Cards, leader: Seat) -> Position {
  hands = [dealt[0] & left, dealt[1] & left, dealt[2] & left, dealt[3] & left]
  Position { hands, trick: Trick.new(leader) }
}

// For one card, who was dealt it, all their cards of its suit, and all that it's ranked against.
data Company { holder: Seat = 0, holding: Cards = 0, rivals: Cards = 0 }

// The patterns of the positions that can arise from one deal.
pub type Patterns {
  pub readonly game: Game,
  pub readonly team: Team,
  pub readonly dealt: Hands,
  company: [Company; max_cards],
  stretches: List<Stretch>,
}
  claim are_fair(@dealt) and have_suits(@game, live(@dealt)) and team_play.is_allowed(@game, @team)
  claim every card in 0..64 { @company[card].is_of(@game, @team, @dealt, card) }

spec fn Company.is_of(self, game: Game, team: Team, dealt: Hands, card: Card) -> Bool {
  opaque
  @holding == 0
    or (has(dealt[@holder], card)
      and @holding == dealt[@holder] & game.suit_of[card]
      and @rivals == rivals(game, team, dealt, @holder))
}

pub fn Patterns.new(game: Game, team: Team, dealt: Hands) -> Patterns {
  require rulebook.is_dealt(game, dealt)
  proved require team_play.is_allowed(game, team)
  claim result.game == game and result.team == team and result.dealt == dealt

  var company = [Company {}; max_cards]
  for card in 0..max_cards {
    seat = dealt.find_where(hand => has(hand, card)) else continue
    holding = dealt[seat] & game.suit_of[card]
    company[card] = Company { holder: seat, holding, rivals: rivals(game, team, dealt, seat) }
  }

  Patterns { game, team, dealt, company, stretches: stretches_of(game, live(dealt), company) }
}

// Some whole suits that are side by side. Unless it's too wide, it lists the pattern of each set of
// its cards.
data Stretch { cards: Cards, bottom: Card, listed: List<u16> }

const widest_listed = 14
const widest_joined = 10

fn stretches_of(game: Game, dealt: Cards, company: [Company; max_cards]) -> List<Stretch> {
  var spans = List<Cards>()
  game.each_suit(dealt, (suit, _) => {
    if spans.last() is some(last) and highest(last) - lowest(suit & dealt) < widest_joined {
      spans[spans.size - 1] |= suit & dealt
    } else {
      spans.push(suit & dealt)
    }
  })

  spans.map(span => {
    bottom = lowest(span)
    size = if highest(span) - bottom < widest_listed { Int(span >> bottom) + 1 } else { 0 }
    listed = List.filled_by(size, i => u16(lowered(company, (u64(i) << bottom) & span) >> bottom))
    Stretch { cards: span, bottom, listed }
  })
}

// Moves each card in turn as far down its holding as it can go without passing a rival.
inline fn lowered(company: [Company; max_cards], left: Cards) -> Cards {
  var pattern: Cards = 0, rest = left
  while rest != 0 {
    its = company[lowest(rest)]
    in_the_way = pattern & (its.holding | its.rivals)
    free = if in_the_way == 0 { its.holding } else { its.holding & above(highest(in_the_way)) }
    pattern |= only(lowest(free))
    rest &= rest - 1
  }

  pattern
}

// This only says where to look in a table, so a mistake in it would only cost time.
pub inline fn Patterns.of(self, left: Cards) -> Cards {
  var pattern: Cards = 0
  for stretch in @stretches {
    some_cards = left & stretch.cards
    pattern |= if stretch.listed.is_empty() {
      lowered(@company, some_cards)
    } else {
      u64(stretch.listed[Int(some_cards >> stretch.bottom)]) << stretch.bottom
    }
  }

  pattern
}

// Returns the least and the most that the first side's score can change by, from one set of cards
// to another, or none if their patterns differ. Wherever the two first differ, the lower card is
// raised to match, until they're the same.
pub inline fn Patterns.change(self, from: Cards, to: Cards, leader: Seat) -> (Int, Int)? {
  proved require is_valid(@game, position_of(@dealt, from, leader)),
    is_valid(@game, position_of(@dealt, to, leader))

  spec change = @gap(from, to, leader)
  claim if result is some(found) { found.0 <= change <= found.1 }

  var least = 0, most = 0, one = from, other = to
  while one != other {
    // Both are still real positions, and the steps so far have moved the gap by a known amount.
    invariant is_valid(@game, position_of(@dealt, one, leader))
    invariant is_valid(@game, position_of(@dealt, other, leader))
    invariant least <= change - @gap(one, other, leader) <= most

    high = highest(one ^ other)
    is_in_one = has(one, high)
    its = @company[high]
    lower = (if is_in_one { other } else { one }) & below(high) & (its.holding | its.rivals)
    if lower == 0 or not has(its.holding, highest(lower)) { return none }
    low = highest(lower)
    proof raise(@game, @team, @dealt, leader, if is_in_one { other } else { one }, its, high)
    moved = only(low) | only(high)
    rise = @game.scoring.cards[high] - @game.scoring.cards[low]
    extra = if is_in_one { -rise } else { rise }
    least += min(extra, 0)
    most += max(extra, 0)
    if is_in_one { other ^= moved } else { one ^= moved }
  }

  (least, most)
}

pub spec fn Patterns.gap(self, from: Cards, to: Cards, leader: Seat) -> Int {
  score_of(@game, @team, @dealt, to, leader) - score_of(@game, @team, @dealt, from, leader)
}

pub spec fn score_of(game: Game, team: Team, dealt: Hands, left: Cards, leader: Seat) -> Int {
  score(game, team, position_of(dealt, left, leader))
}
