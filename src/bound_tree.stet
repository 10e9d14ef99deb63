// The bounds that are known for one shape and leader.
//
// There are usually few, and they're scanned. But a deal with long suits can have many thousands,
// so a crowded list is divided by who holds one card.
import ./cards { Card, Cards, has, max_cards }
import ./game { Hands, seat_count }

// Whether the first side can reach a target. `relevant` has the cards whose ranks that depends on.
// With any card, it has all the higher ones of the same suit.
pub data Answer { is_reached: Bool, relevant: Cards }

// A card's two bits here give the seat that holds it.
pub type Holders { odd: Cards, late: Cards }

pub inline fn Holders.new(hands: Hands) -> Holders {
  Holders { odd: hands[1] | hands[3], late: hands[2] | hands[3] }
}

inline fn Holders.seat(self, card: Card) -> Int { Int(has(@odd, card)) + 2 * Int(has(@late, card)) }

pub type Entry { relevant: Cards, holders: Holders, at_least: u8, at_most: u8 }

pub inline fn Entry.new(hands: Hands, target: Int, answer: Answer) -> Entry {
  Entry {
    relevant: answer.relevant,
    holders: Holders(hands),
    at_least: if answer.is_reached { u8(target) } else { 0 },
    at_most: if answer.is_reached { u8.max_value() } else { u8(target - 1) },
  }
}

inline fn Entry.applies_to(self, holders: Holders) -> Bool {
  ((@holders.odd ^ holders.odd) | (@holders.late ^ holders.late)) & @relevant == 0
}

// A fork has a branch for each seat, and then one for the entries that don't depend on its card.
const any_seat = seat_count

inline fn Entry.branch(self, card: Card) -> Int {
  if has(@relevant, card) { @holders.seat(card) } else { any_seat }
}

// In a leaf, the entries that are likeliest to be wanted are last.
pub type Tree = leaf(List<Entry>) | fork(card: u8, branches: List<Tree>)

const crowded_size = 128

pub inline fn Tree.is_empty(self) -> Bool { self is :leaf(entries) and entries.is_empty() }

pub fn Tree.find(edit self, holders: Holders, target: Int) -> Answer? {
  match edit self {
    :leaf(entries) => scan(edit entries, holders, target)
    :fork(card, branches) => {
      branches[holders.seat(card)].find(holders, target)
        else branches[any_seat].find(holders, target)
    }
  }
}

inline fn scan(edit entries: [Entry], holders: Holders, target: Int) -> Answer? {
  at = try entries.find_last_where(entry => {
    entry.applies_to(holders) & ((target <= entry.at_least) | (target > entry.at_most))
  })

  answer = Answer { is_reached: target <= entries[at].at_least, relevant: entries[at].relevant }

  // Moving a useful entry toward the end shortens later scans.
  entries.swap(at, (at + entries.size) / 2)
  answer
}

pub fn Tree.add(edit self, entry: Entry) {
  match edit self {
    :fork(card, branches) => branches[entry.branch(card)].add(entry)
    :leaf(entries) => {
      entries.push(entry)

      // If no card divides them, it isn't tried again until there are twice as many.
      if entries.size < crowded_size or not entries.size.is_power_of_two() { return }
      card = dividing_card(entries) else return
      var lists = List.filled(any_seat + 1, List<Entry>())
      for kept in entries { lists[kept.branch(card)].push(kept) }
      self = :fork(u8(card), lists.map(list => Tree.leaf(list)))
    }
  }
}

// Returns the card that leaves a lookup the fewest entries to scan at worst, if any saves some.
fn dividing_card(entries: [Entry]) -> Card? {
  var best: Card? = none, fewest = entries.size
  for card in 0..max_cards {
    var sizes = [0; any_seat + 1]
    for entry in entries { sizes[entry.branch(card)] += 1 }
    to_scan = max(max(sizes[0], sizes[1]), max(sizes[2], sizes[3])) + sizes[any_seat]
    if to_scan < fewest { (best, fewest) = (card, to_scan) }
  }

  best
}
