// Writes a review as text.
import unicode
import ./cards { highest }
import ./deal { Deal }
import ./game { Side, seat_count }
import ./review { Choice, Review, Turn }
import ./standing { Split }

// A short report's rows name a whole suit where they can.
pub fn report(deal: Deal, review: Review, is_short: Bool = false) -> Text {
  trumps = if deal.trump_name is some(name) { "trump is {name}" } else { "no trumps" }
  tricks = deal.start.tricks_left()
  var text = "{count(tricks, "trick")}, "
  if deal.is_in_points { text.add("{count(review.best_play.available, "point")}, ") }
  text.add("{trumps}\n")
  text.add("With best play: {describe_split(deal, review.best_play)}\n")
  text.add("Each number is the {unit(deal)}s that the player's side can be sure of, in all, ")
  text.add("by playing\none of the cards after it. Cards joined by = are equivalent.\n")
  if is_short {
    text.add("A suit's name stands for any of the player's cards in that suit.\n")
  }

  // All the turns go in one table, so that the columns line up from trick to trick.
  rows = unicode.format_table(review.turns.map(turn => turn_cells(deal, turn, is_short)), [])
  for index, row in rows.lines() {
    if index % seat_count == 0 { text.add("\nTrick {trick_number(index)}\n") }
    text.add("  {row}\n")
    turn = review.turns[index]
    winner = turn.winner else continue
    worth = if deal.is_in_points { ", for {count(turn.worth, "point")}" } else { "" }
    text.add("  {deal.players[winner]} takes it{worth}.\n")
  }

  text.add("\n")
  if deal.plays.size == tricks * seat_count {
    text.add("Result: {describe_split(deal, review.taken)}\n")
  } else if not deal.plays.is_empty() {
    text.add("Taken so far: {describe_split(deal, review.taken)}\n")
    text.add("With best play from here: {describe_split(deal, review.outcome)}\n")
  }

  text + describe_mistakes(deal, review.turns)
}

fn trick_number(turn_index: Int) -> Int { turn_index / seat_count + 1 }

fn unit(deal: Deal) -> Str {
  if deal.is_in_points { "point" } else { "trick" }
}

fn count(number: Int, noun: Str) -> Text {
  if number.abs() == 1 { "{number} {noun}" } else { "{number} {noun}s" }
}

fn describe_split(deal: Deal, split: Split) -> Text {
  Side.all.map(side => "{side_name(deal, side)} {split.of(side)}").join(", ")
}

fn side_name(deal: Deal, side: Side) -> Text {
  var members = List<Text>()
  for seat, player in deal.players {
    if deal.game.sides[seat] == side { members.push(player) }
  }

  members.join("+")
}

// The player, the card played, and the legal cards from the best to the worst.
fn turn_cells(deal: Deal, turn: Turn, is_short: Bool) -> List<Text> {
  var played: Text = if turn.played is some(card) { deal.card_name(card) } else { "to play" }
  if turn.mistake() is not none { played.add(" ?") }

  var options = List<Text>()
  in_order = turn.choices.sorted_by(choice => (-choice.score, -highest(choice.cards)))
  for score, choices in in_order.group_by(it => it.score) {
    var groups = choices.map(choice => choice_name(deal, turn, choice, is_short))
    if is_short { groups.dedup() }  // A suit's groups are side by side, and each gave its name.
    options.push("{score}: {groups.join(" ")}")
  }

  [deal.players[turn.seat], played, options.join("   ")]
}

fn choice_name(deal: Deal, turn: Turn, choice: Choice, is_short: Bool) -> Text {
  card = highest(choice.cards)
  if is_short
      and turn.is_whole_suit(deal.game.suit_of[card], choice.score)
      and deal.clear_suit_name(card) is some(name) {
    return name
  }

  deal.card_names(choice.cards, "=")
}

fn describe_mistakes(deal: Deal, turns: [Turn]) -> Text {
  if deal.plays.is_empty() { return "No cards have been played.\n" }
  var text = ""
  for index, turn in turns {
    (some(card), some(lost)) = (turn.played, turn.mistake()) else continue
    text.add("Mistake in trick {trick_number(index)}: {deal.players[turn.seat]}'s ")
    text.add("{deal.card_name(card)} gave away {count(lost, unit(deal))}. ")
    text.add("Best was {deal.card_names(turn.cards_scoring(turn.guaranteed()), " or ")}.\n")
  }

  if text.is_empty() { "Nobody gave away a {unit(deal)}.\n" } else { text }
}
