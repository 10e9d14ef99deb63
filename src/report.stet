// Writes a review as text.
import unicode
import ./cards { Cards }
import ./deal { Deal }
import ./game { Side, seat_count }
import ./review { Review, Turn }
import ./standing { Split }

pub fn report(deal: Deal, review: Review) -> Text {
  trumps = if deal.trump_name is some(name) { "trump is {name}" } else { "no trumps" }
  var text = "{count_tricks(review.best_play.available)}, {trumps}\n"
  text.add("With best play: {describe_split(deal, review.best_play)}\n")
  text.add("Each number is the tricks that the player's side can be sure of, in all, by playing\n")
  text.add("one of the cards after it. Cards joined by = are equivalent.\n")

  // All the turns go in one table, so that the columns line up from trick to trick.
  rows = unicode.format_table(review.turns.map(turn => turn_cells(deal, turn)), [])
  for index, row in rows.lines() {
    if index % seat_count == 0 { text.add("\nTrick {trick_number(index)}\n") }
    text.add("  {row}\n")
    if review.turns[index].winner is some(seat) { text.add("  {deal.players[seat]} takes it.\n") }
  }

  text.add("\n")
  if review.taken.available == review.outcome.available {
    text.add("Result: {describe_split(deal, review.taken)}\n")
  } else if not deal.plays.is_empty() {
    text.add("Taken so far: {describe_split(deal, review.taken)}\n")
    text.add("With best play from here: {describe_split(deal, review.outcome)}\n")
  }

  text + describe_mistakes(deal, review.turns)
}

fn trick_number(turn_index: Int) -> Int { turn_index / seat_count + 1 }

fn count_tricks(count: Int) -> Text { count.with_noun("trick", "tricks") }

fn describe_split(deal: Deal, split: Split) -> Text {
  Side.all.map(side => "{side_name(deal, side)} {split.of(side)}").join(", ")
}

fn side_name(deal: Deal, side: Side) -> Text {
  var members = List<Text>()
  for seat, player in deal.players {
    if deal.game.sides[seat] == side { members.push(player) }
  }

  members.join("+")
}

// The player, the card played, and the legal cards from the best to the worst.
fn turn_cells(deal: Deal, turn: Turn) -> List<Text> {
  var played: Text = if turn.played is some(card) { deal.card_name(card) } else { "to play" }
  if turn.mistake() is not none { played.add(" ?") }

  var options = List<Text>()
  for tricks, choices in turn.choices.sorted_by(choice => -choice.score).group_by(it => it.score) {
    groups = choices.map(choice => deal.card_names(choice.cards, "="))
    options.push("{tricks}: {groups.join(" ")}")
  }

  [deal.players[turn.seat], played, options.join("   ")]
}

fn describe_mistakes(deal: Deal, turns: [Turn]) -> Text {
  if deal.plays.is_empty() { return "No cards have been played.\n" }
  var text = ""
  for index, turn in turns {
    (some(card), some(lost)) = (turn.played, turn.mistake()) else continue
    text.add("Mistake in trick {trick_number(index)}: {deal.players[turn.seat]}'s ")
    text.add("{deal.card_name(card)} gave away {count_tricks(lost)}. ")
    text.add("Best was {deal.card_names(best_cards(turn), " or ")}.\n")
  }

  if text.is_empty() { "Nobody gave away a trick.\n" } else { text }
}

fn best_cards(turn: Turn) -> Cards {
  var best: Cards = 0
  for choice in turn.choices {
    if choice.score == turn.guaranteed() { best |= choice.cards }
  }

  best
}
