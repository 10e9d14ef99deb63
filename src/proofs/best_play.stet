part of best_play

proof fn one_fewer_is_unplayed(game: Game, position: Position, card: Card) {
  require has(unplayed(position), card)
  claim unplayed(after(game, position, card)) < unplayed(position)

  spec (a, b, c, d) = (position.hands[0], position.hands[1], position.hands[2], position.hands[3])
  spec table = position.trick.table | only(card)
  one_fewer(a, b, c, d, position.trick.table, card)
  if game.play(position.trick, card).is_complete() {
    prove unplayed(after(game, position, card))
      == (a & ~table) | (b & ~table) | (c & ~table) | (d & ~table)
  }
}

proof fn one_fewer(a: Cards, b: Cards, c: Cards, d: Cards, table: Cards, card: Card) {
  require has((a | b | c | d) & ~table, card)

  spec kept = ~(table | only(card))
  claim (a | b | c | d) & kept < (a | b | c | d) & ~table
  claim (a & kept) | (b & kept) | (c & kept) | (d & kept) == (a | b | c | d) & kept
}

// All that the proofs need to know about a legal play.
pub proof fn legal_play(game: Game, position: Position, card: Card) {
  require is_valid(game, position), has(position.legal(game), card)

  spec next = after(game, position, card)
  claim has(position.hands[position.trick.turn], card) and has(unplayed(position), card)
  claim is_valid(game, next) and unplayed(next) < unplayed(position)
  claim next.tricks_left() == position.tricks_left() - Int(taker(game, position, card) is not none)

  prove (position.hands[position.trick.turn] & position.trick.table).count_ones() == 0
  prove position.hands[position.trick.turn] & position.trick.table == 0
  prove has(position.hands[position.trick.turn], card)
  one_fewer_is_unplayed(game, position, card)
  rulebook.play_stays_valid(game, position, card)
  rulebook.best_card_takes_the_trick(game, position, card)
}

pub proof fn has_a_card(game: Game, position: Position) {
  require is_valid(game, position)
  claim (position.legal(game) == 0) == (position.tricks_left() == 0)

  // These two keep the proof quick.
  spec hand = position.hands[position.trick.turn]
  prove (game.legal(position.trick, hand) == 0) == (hand == 0)
  prove hand.count_ones() == position.tricks_left()
}

proof fn is_best_below(game: Game, position: Position, side: Side, end: Int) {
  require 0 <= end <= 64

  spec is_own = game.sides[position.trick.turn] == side
  claim if best_below(game, position, side, end) is some(best) {
    (any card in 0..end {
      has(position.legal(game), card) and score_by(game, position, side, card) == best
    })
      and every card in 0..end {
        if has(position.legal(game), card) {
          if is_own {
            score_by(game, position, side, card) <= best
          } else {
            score_by(game, position, side, card) >= best
          }
        }
      }
  } else {
    every card in 0..end { not has(position.legal(game), card) }
  }

  if end > 0 { is_best_below(game, position, side, end - 1) }
}

pub proof fn is_best_choice(game: Game, position: Position, side: Side) {
  spec best = score(game, position, side)
  spec is_own = game.sides[position.trick.turn] == side
  claim if position.legal(game) == 0 {
    best == 0
  } else {
    any card in 0..64 {
      has(position.legal(game), card) and score_by(game, position, side, card) == best
    }
  }

  claim every card in 0..64 {
    if has(position.legal(game), card) {
      if is_own {
        score_by(game, position, side, card) <= best
      } else {
        score_by(game, position, side, card) >= best
      }
    }
  }

  unfold score(game, position, side)
  is_best_below(game, position, side, 64)
}
