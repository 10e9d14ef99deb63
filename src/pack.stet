// The pack of cards that a game is played with, and the bits that its dealt cards get.
import ./cards { Card, Cards, max_cards }
import ./lines { Line }

// In a report, these join equivalent cards, follow a number and mark a mistake.
const reserved_marks = "=:?"

// Each suit's name, and its cards from the highest to the lowest.
pub type Pack { suits: Map<Text, List<Text>>, names: Set<Text>, is_standard: Bool }

fn Pack.standard() -> Pack {
  var pack = Pack { suits: Map(), names: Set(), is_standard: true }
  for (suit, letter) in [("spades", "S"), ("hearts", "H"), ("diamonds", "D"), ("clubs", "C")] {
    names = "A K Q J 10 9 8 7 6 5 4 3 2".words().map(rank => "{rank}{letter}")
    pack.names.extend(names)
    pack.suits[suit] = names
  }

  pack
}

// Returns the pack that a file's suit lines describe, or the standard one if it has none.
pub fn Pack.from_lines(suit_lines: [Line]) -> Pack {
  if suit_lines.is_empty() { return Pack.standard() }
  var pack = Pack { suits: Map(), names: Set(), is_standard: false }
  for line in suit_lines {
    if line.name == "none" { fail line.invalid("a suit can't be called none") }
    for name in line.words {
      line.check_name(name, "card", reserved_marks)
      if pack.names.has(name) { fail line.invalid("{name} is in the pack twice") }
      pack.names.add(name)
    }

    pack.suits[line.name] = line.words
  }

  pack
}

// Fails unless every word of the line names a card.
pub fn Pack.check_cards(self, line: Line) {
  unknown = line.words.first_where(name => not @names.has(name)) else return
  hint = if @is_standard { ", where cards are written like AS, 10H, 7D and 2C" } else { "" }
  fail line.invalid("{unknown} isn't in the pack{hint}")
}

// Whether a row's reader could take a suit's name for a card, equivalent cards or a mistake.
fn Pack.is_unclear(self, suit_name: Str) -> Bool {
  @names.has(suit_name) or suit_name.chars.any(c => reserved_marks.chars.has(c))
}

// Where the dealt cards are among a mask's bits.
pub data Layout {
  names: List<Text>,  // Indexed by Card.
  suits: Map<Text, Cards>,
  suit_of: [Cards; max_cards],
  in_unclear_suits: Cards = 0,  // The cards of each suit whose name would be misread in a row.
}

// Cards that weren't dealt get no bit. The first suit gets the highest ones.
pub fn Pack.lay_out(self, dealt: Set<Text>) -> Layout {
  require dealt.size <= max_cards

  var layout = Layout { names: [], suits: Map(), suit_of: [0; max_cards] }
  for suit_name in reverse @suits.keys() {
    bottom = layout.names.size
    var suit: Cards = 0
    for name in reverse @suits[suit_name] {
      if not dealt.has(name) { continue }
      suit |= cards.only(layout.names.size)
      layout.names.push(name)
    }

    layout.suit_of[bottom..layout.names.size].fill(suit)
    layout.suits[suit_name] = suit
    if suit != 0 and @is_unclear(suit_name) { layout.in_unclear_suits |= suit }
  }

  layout
}

pub fn Layout.card(self, name: Str) -> Card? { Card(try @names.find_where(each => each == name)) }
