part of sure_points

pub proof fn stake_after(game: Game, position: Position, stake: Stake, card: Card, taken: Stake) {
  require is_valid(game, position),
    has(position.legal(game), card),
    stake.is_of(game.scoring, position)
  require taker(game, position, card) is not none, taken.is_of_trick(game.scoring, position, card)

  spec next = after(game, position, card)
  claim taken.penalties + taken.rewards == rulebook.trick_worth(game, position, card)
  claim stake.penalties - taken.penalties == stake_in(game.scoring.penalties(), next)
  claim stake.rewards - taken.rewards == stake_in(game.scoring.rewards(), next)

  spec (low, high) = (game.scoring.penalties(), game.scoring.rewards())
  spec table = position.trick.table | only(card)
  best_play.legal_play(game, position, card)
  best_play.cards_after(game, position, card)
  scoring.sum_in_parts(low, live(position.hands), table)
  scoring.sum_in_parts(high, live(position.hands), table)
  scoring.sum_by_sign(game.scoring, low, high, table)
}

// They're the trumps from some rank up, played or not, and the other side holds none of them.
spec fn are_masters(game: Game, hands: Hands, side: Side, masters: Cards) -> Bool {
  opaque
  every card in 0..64 {
    if has(masters, card) {
      has(game.trumps, card)
        and (every other in 0..64 {
          if has(game.trumps, other) and other > card { has(masters, other) }
        })
        and every seat in 0..4 { game.sides[seat] == side or not has(hands[seat], card) }
    }
  }
}

proof fn trumps_are_split(game: Game, hands: Hands) {
  require rulebook.are_apart(hands)

  spec trumps = live(hands) & game.trumps
  spec firsts = trumps & game.held_by(:first, hands)
  claim every seat in 0..4 {
    if game.sides[seat] == :first {
      hands[seat] & game.trumps & ~firsts == 0
    } else {
      hands[seat] & game.trumps & ~(trumps & ~firsts) == 0
    }
  }
}

proof fn masters_are_found(game: Game, hands: Hands, side: Side, opposing: Cards) {
  require every seat in 0..4 {
    game.sides[seat] == side or hands[seat] & game.trumps & ~opposing == 0
  }

  claim are_masters(game, hands, side, masters_over(game, opposing))

  prove every card in 0..64 {
    if has(opposing, card) { opposing != 0 and card <= highest(opposing) }
  } by bits
}

proof fn masters_stay(game: Game, position: Position, side: Side, masters: Cards, card: Card) {
  require are_masters(game, position.hands, side, masters)
  claim are_masters(game, after(game, position, card).hands, side, masters)
}

proof fn master_takes_the_trick(
  game: Game,
  position: Position,
  side: Side,
  masters: Cards,
  card: Card,
) {
  require is_valid(game, position),
    has(position.legal(game), card),
    are_masters(game, position.hands, side, masters)

  spec trick = game.play(position.trick, card)

  require trick.table & masters != 0

  claim game.sides[trick.winner] == side

  unfold are_masters(game, position.hands, side, masters)
  best_play.legal_play(game, position, card)
  rulebook.best_of_its_suit(game, position, card)
  prove has(trick.table & masters, lowest(trick.table & masters))
}

// The first side's score is within the limits that follow if these cards go to `side`.
spec fn is_settled(
  low: Scoring,
  high: Scoring,
  position: Position,
  side: Side,
  masters: Cards,
  total: Int,
) -> Bool {
  left = live(position.hands) & masters
  taken = if side == :first { low.sum(left) + high.sum(left) } else { 0 }
  stake_in(low, position) - low.sum(left)
    <= total - taken
    <= stake_in(high, position) - high.sum(left)
}

proof fn sums_of_masters(points: Scoring, left: Cards, table: Cards, masters: Cards) {
  require table & ~left == 0
  claim points.sum(left) == points.sum(table) + points.sum(left & ~table)
  claim points.sum(table) == points.sum(table & masters) + points.sum(table & ~masters)
  claim points.sum(left & masters)
    == points.sum(table & masters) + points.sum(left & ~table & masters)

  scoring.sum_in_parts(points, table, table & masters)
  scoring.sum_in_parts(points, left & masters, table & masters)
  prove table & ~(table & masters) == table & ~masters by bits
  prove left & masters & ~(table & masters) == left & ~table & masters by bits
}

proof fn stays_settled(
  game: Game,
  low: Scoring,
  high: Scoring,
  position: Position,
  side: Side,
  masters: Cards,
  card: Card,
  later: Int,
) {
  require is_valid(game, position),
    has(position.legal(game), card),
    game.scoring.is_between(low, high)
  require are_masters(game, position.hands, side, masters)
  require is_settled(low, high, after(game, position, card), side, masters, later)
  claim is_settled(low, high, position, side, masters, gain(game, position, :first, card) + later)

  spec table = position.trick.table | only(card)
  best_play.legal_play(game, position, card)
  best_play.cards_after(game, position, card)
  sums_of_masters(low, live(position.hands), table, masters)
  sums_of_masters(high, live(position.hands), table, masters)
  scoring.sum_by_sign(game.scoring, low, high, table)
  scoring.sum_is_between(game.scoring, low, high, table & ~masters)
  scoring.sum_of_none(low)
  scoring.sum_of_none(high)
  if table & masters != 0 { master_takes_the_trick(game, position, side, masters, card) }
}

proof fn masters_go_to_their_side(
  game: Game,
  team: Team,
  low: Scoring,
  high: Scoring,
  position: Position,
  side: Side,
  masters: Cards,
) {
  require is_valid(game, position), game.scoring.is_between(low, high)
  require are_masters(game, position.hands, side, masters)
  decreases unplayed(position)
  claim is_settled(low, high, position, side, masters, score(game, team, position))

  team_play.is_best_choice(game, team, position)
  best_play.has_a_card(game, position)
  if position.tricks_left() == 0 {
    best_play.nothing_is_left(game, position)
    scoring.sum_of_none(low)
    scoring.sum_of_none(high)
  }

  prove every card in 0..64 {
    if has(position.legal(game), card) {
      is_settled(low, high, position, side, masters, score_by(game, team, position, card))
    }
  } by {
    spec next = team_play.chosen(game, team, position, card)
    team_play.goes_on_as_chosen(game, team, position, card)
    masters_stay(game, position, side, masters, card)
    masters_go_to_their_side(game, team, low, high, next, side, masters)
    stays_settled(game, low, high, position, side, masters, card, score(game, team, next))
  }
}

proof fn hand_of_masters_takes_the_trick(
  game: Game,
  position: Position,
  side: Side,
  masters: Cards,
  holder: Seat,
  card: Card,
) {
  require is_valid(game, position),
    has(position.legal(game), card),
    are_masters(game, position.hands, side, masters)
  require position.hands[holder] & ~masters == 0
  claim if taker(game, position, card) is some(seat) { game.sides[seat] == side }
  claim after(game, position, card).hands[holder] & ~masters == 0

  spec trick = game.play(position.trick, card)
  best_play.legal_play(game, position, card)
  rulebook.turns_after(game, position, card)
  if trick.is_complete() {
    prove position.hands[holder] & trick.table != 0
    master_takes_the_trick(game, position, side, masters, card)
    prove after(game, position, card).hands[holder] == position.hands[holder] & ~trick.table
  }
}

proof fn hand_of_masters_takes_all(
  game: Game,
  team: Team,
  position: Position,
  side: Side,
  masters: Cards,
  holder: Seat,
) {
  require is_valid(game, position), are_masters(game, position.hands, side, masters)
  require position.hands[holder] & ~masters == 0
  decreases unplayed(position)

  spec taken = if side == :first { rulebook.at_stake(game, position) } else { 0 }
  claim score(game, team, position) == taken

  team_play.is_best_choice(game, team, position)
  best_play.has_a_card(game, position)
  if position.tricks_left() == 0 { best_play.nothing_is_left(game, position) }
  prove every card in 0..64 {
    if has(position.legal(game), card) { score_by(game, team, position, card) == taken }
  } by {
    team_play.goes_on_as_chosen(game, team, position, card)
    best_play.stake_after(game, position, card)
    masters_stay(game, position, side, masters, card)
    hand_of_masters_takes_the_trick(game, position, side, masters, holder, card)
    spec next = team_play.chosen(game, team, position, card)
    hand_of_masters_takes_all(game, team, next, side, masters, holder)
  }
}

// All that `limits` relies on, for a side whose opponents have no trumps but `opposing`.
proof fn limits_hold(game: Game, team: Team, position: Position, side: Side, opposing: Cards) {
  require is_valid(game, position)
  require every seat in 0..4 {
    game.sides[seat] == side or position.hands[seat] & game.trumps & ~opposing == 0
  }

  spec (low, high) = (game.scoring.penalties(), game.scoring.rewards())
  spec masters = masters_over(game, opposing)
  claim is_settled(low, high, position, side, masters, score(game, team, position))
  claim every holder in 0..4 {
    if position.hands[holder] & ~masters == 0 {
      score(game, team, position)
        == if side == :first { stake_in(low, position) + stake_in(high, position) } else { 0 }
    }
  } by {
    hand_of_masters_takes_all(game, team, position, side, masters, holder)
  }

  masters_are_found(game, position.hands, side, opposing)
  masters_go_to_their_side(game, team, low, high, position, side, masters)
  scoring.sum_by_sign(game.scoring, low, high, live(position.hands))
}
