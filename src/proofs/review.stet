part of review

spec fn is_worth(game: Game, now: Standing, card: Card, split: Split) -> Bool {
  split.first == now.worth(game, :first, card) and split.second == now.worth(game, :second, card)
}

proof fn sides_share_a_card(game: Game, now: Standing, card: Card) {
  require rulebook.is_valid(game, now.position), has(now.position.legal(game), card)
  claim now.worth(game, :first, card) + now.worth(game, :second, card)
    == now.taken.available + rulebook.at_stake(game, now.position)

  best_play.sides_share_after(game, now.position, card)
}

proof fn one_card_stands_for_all(game: Game, now: Standing, choice: Choice, card: Card) {
  require rulebook.is_valid(game, now.position), groups.is_group(game, now.position, choice.cards)
  require has(choice.cards, card), choice.score == now.worth(game, now.side_to_play(game), card)
  claim is_exact_choice(game, now, choice)

  spec side = now.side_to_play(game)
  prove every other in 0..64 {
    if has(choice.cards, other) { choice.score == now.worth(game, side, other) }
  } by {
    symmetry.equivalent_cards_take_the_same(game, now.position, card, other, side)
  }
}

proof fn best_choice_is_the_guarantee(game: Game, now: Standing, choices: [Choice], best: Int) {
  require are_exact_choices(game, now, choices)
  require (every choice in choices { choice.score <= best }),
    any choice in choices { choice.score == best }
  claim best == now.guarantee(game, now.side_to_play(game))

  spec side = now.side_to_play(game)
  spec all = choices.map(choice => choice.cards)
  best_play.is_best_choice(game, now.position, side)
  prove every card in 0..64 {
    if has(now.position.legal(game), card) { now.worth(game, side, card) <= best }
  } by {
    prove any i in 0..all.size { has(all[i], card) }
  }

  prove every i, choice in choices {
    now.position.legal(game) != 0 and choice.score <= now.guarantee(game, side)
  } by {
    prove groups.is_group(game, now.position, all[i])
    prove has(now.position.legal(game), lowest(choice.cards))
  }
}

proof fn history_can_arise(deal: Deal, standings: [Standing], i: Int) {
  require standing.is_history(deal, standings), 0 <= i < standings.size
  claim can_arise(deal.game, deal.start.hands, standings[i].position)

  if i > 0 {
    history_can_arise(deal, standings, i - 1)
    standing.history_is_legal(deal, standings, i - 1)
    play_can_arise(deal.game, deal.start.hands, standings[i - 1].position, deal.plays[i - 1])
  }
}
