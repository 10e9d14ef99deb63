part of patterns

// The next card down, among those that `high` is held with or ranked against, takes its place.
proof fn raise(
  game: Game,
  team: Team,
  dealt: Hands,
  leader: Seat,
  before: Cards,
  its: Company,
  high: Card,
) {
  spec lower = before & below(high) & (its.holding | its.rivals)

  require are_fair(dealt), have_suits(game, live(dealt)), team_play.is_allowed(game, team)
  require is_valid(game, position_of(dealt, before, leader)), its.is_of(game, team, dealt, high)
  require not has(before, high), lower != 0, has(its.holding, highest(lower))

  spec low = highest(lower)
  spec after = before ^ (only(low) | only(high))
  spec extra = game.scoring.cards[high] - game.scoring.cards[low]
  claim is_valid(game, position_of(dealt, after, leader))
  claim min(extra, 0)
    <= score_of(game, team, dealt, after, leader) - score_of(game, team, dealt, before, leader)
    <= max(extra, 0)

  unfold its.is_of(game, team, dealt, high)
  is_next_down(before, its.holding | its.rivals, high)
  exchange(game, team, dealt, leader, before, low, high, its.holder)
}

proof fn is_next_down(before: Cards, among: Cards, high: Card) {
  require not has(before, high), before & below(high) & among != 0

  spec low = highest(before & below(high) & among)
  claim low < high and has(before, low) by bits
  claim before ^ (only(low) | only(high)) == (before & ~only(low)) | only(high) by bits
  claim every card in 0..64 {
    if low < card < high { not has(before & among, card) }
  } by bits
}

proof fn exchange(
  game: Game,
  team: Team,
  dealt: Hands,
  leader: Seat,
  before: Cards,
  a: Card,
  b: Card,
  holder: Seat,
) {
  require are_fair(dealt), have_suits(game, live(dealt)), team_play.is_allowed(game, team)
  require is_valid(game, position_of(dealt, before, leader)), has(before, a), not has(before, b)
  require has(dealt[holder], a), has(dealt[holder], b), has(game.suit_of[b], a), a < b
  require every card in 0..64 {
    if a < card < b { not has(before & rivals(game, team, dealt, holder), card) }
  }

  spec after = (before & ~only(a)) | only(b)
  spec extra = game.scoring.cards[b] - game.scoring.cards[a]
  claim is_valid(game, position_of(dealt, after, leader))
  claim min(extra, 0)
    <= score_of(game, team, dealt, after, leader) - score_of(game, team, dealt, before, leader)
    <= max(extra, 0)

  spec (one, other) = (position_of(dealt, before, leader), position_of(dealt, after, leader))
  exchange_in_hand(dealt[0], before, a, b)
  exchange_in_hand(dealt[1], before, a, b)
  exchange_in_hand(dealt[2], before, a, b)
  exchange_in_hand(dealt[3], before, a, b)
  part_of_the_deal(dealt, before, leader)
  part_of_the_deal(dealt, after, leader)
  prove are_fair(other.hands)
  rulebook.fewer_have_suits(game, live(dealt), live(other.hands))
  prove is_valid(game, other)
  rulebook.holder_is_unique(dealt, holder, b)
  rulebook.suit_of_card(game, live(dealt), b)
  team_play.rivals_hold_them(game, team, dealt, holder)
  team_play.rivals_hold_them(game, team, one.hands, holder)
  symmetry.exchange_moves_few_points(game, team, one, other, a, b, holder)
}

proof fn part_of_the_deal(dealt: Hands, left: Cards, leader: Seat) {
  require rulebook.are_apart(dealt)

  spec hands = position_of(dealt, left, leader).hands
  claim rulebook.are_apart(hands) and live(hands) == live(dealt) & left
}

proof fn exchange_in_hand(hand: Cards, before: Cards, a: Card, b: Card) {
  require has(hand, a) == has(hand, b), has(before, a), not has(before, b)

  spec after = (before & ~only(a)) | only(b)
  claim (hand & after).count_ones() == (hand & before).count_ones()
  claim symmetry.is_swapped(a, b, hand & before, hand & after)

  prove (before & ~only(a)) | only(a) == before by bits
  rulebook.count_with_card(hand, before & ~only(a), a)
  rulebook.count_with_card(hand, before & ~only(a), b)
}

// A position between tricks is the one that its cards and its leader stand for.
pub proof fn is_its_cards(game: Game, dealt: Hands, position: Position) {
  require are_fair(dealt), can_arise(game, dealt, position), position.trick.table == 0
  claim position == position_of(dealt, live(position.hands), position.trick.turn)

  spec hands = position.hands
  own_cards(dealt, hands)
}

proof fn own_cards(dealt: Hands, hands: Hands) {
  require rulebook.are_apart(dealt), is_within(dealt, hands)
  claim hands[0] == dealt[0] & live(hands) and hands[1] == dealt[1] & live(hands)
  claim hands[2] == dealt[2] & live(hands) and hands[3] == dealt[3] & live(hands)
}
