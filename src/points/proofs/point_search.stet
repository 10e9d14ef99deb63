part of point_search

// No legal card that has left `untried` is better for its player than `best`.
spec fn have_failed(game: Game, team: Team, position: Position, untried: Cards, best: Int) -> Bool {
  untried & ~position.legal(game) == 0 and every card in 0..64 {
    if has(position.legal(game), card) and not has(untried, card) {
      if game.sides[position.trick.turn] == :first {
        score_by(game, team, position, card) <= best
      } else {
        score_by(game, team, position, card) >= best
      }
    }
  }
}

proof fn one_more_failed(
  game: Game,
  team: Team,
  position: Position,
  untried: Cards,
  best: Int,
  card: Card,
  bound: Int,
) {
  spec wants = game.sides[position.trick.turn] == :first
  spec exact = score_by(game, team, position, card)

  require have_failed(game, team, position, untried, best),
    if wants { exact <= bound } else { exact >= bound }

  claim have_failed(
    game,
    team,
    position,
    untried & ~only(card),
    if wants { max(best, bound) } else { min(best, bound) },
  )
}

spec fn are_neighbors_of(
  game: Game,
  team: Team,
  position: Position,
  card: Card,
  some_cards: Cards,
) -> Bool {
  every other in 0..64 {
    if has(some_cards, other) {
      has(position.legal(game), other)
        and team_play.are_neighbors(game, team, position, card, other)
    }
  }
}

proof fn run_has_neighbors(
  game: Game,
  team: Team,
  position: Position,
  card: Card,
  options: Cards,
  bottom: Card,
) {
  spec others = rivals(game, team, position.hands, position.trick.turn)
  spec found = cards.equivalents(bottom, options & game.suit_of[card], others)

  require is_valid(game, position),
    has(position.legal(game), card),
    options & ~position.legal(game) == 0
  require bottom == (others & below(card)).bit_width()

  claim are_neighbors_of(game, team, position, card, found)

  best_play.legal_play(game, position, card)
  rulebook.suit_of_card(game, live(position.hands), card)
  prove every other in 0..64 {
    if has(found, other) {
      has(position.legal(game), other)
        and team_play.are_neighbors(game, team, position, card, other)
    }
  } by {
    run_is_unbroken(card, other, options & game.suit_of[card], others)
  }
}

proof fn run_is_unbroken(card: Card, other: Card, holding: Cards, others: Cards) {
  require has(cards.equivalents((others & below(card)).bit_width(), holding, others), other)
  claim has(holding, other)
  claim every each in 0..64 {
    if card < each < other or other < each < card { not has(others, each) }
  } by bits
}
