// Remembers bounds on the tricks of positions between tricks, whose ranks have been closed up.
//
// Most proofs of a bound never depend on the ranks of the low cards. So a bound is kept with the
// cards that it does depend on, and applies to every position that has the same leader, the same
// suit lengths in each hand, and those cards in the same hands. This is Ginsberg's partition
// search.
import ./bound_tree { Answer, Entry, Holders, Tree }
import ./cards { Cards, each_card, max_cards }
import ./game { Game, Hands, Seat, seat_count }

// The length of each suit in each hand, as the digits of one number. A digit's radix is one more
// than the length that was dealt, so it's at most 2 to that length, and 64 cards fit in 64 bits.
pub type Shape = u64

// A slot whose tree is empty is free.
data Slot { shape: Shape = 0, leader: Seat = 0, tree: Tree = :leaf([]) }

const initial_slots = 64

// A hash table with open addressing. The number of slots is a power of two, and at least half of
// them are free.
pub type Bounds {
  place_values: [[Shape; max_cards]; seat_count],
  slots: List<Slot>,
  slots_used: Int = 0,
  size: Int = 0,
  capacity: Int,
}

// The table is for positions that can follow from these hands. When it holds `capacity` bounds it
// forgets them all, which costs time but changes no answer.
pub fn Bounds.new(game: Game, dealt: Hands, capacity: Int) -> Bounds {
  var place_values = [[Shape(0); max_cards]; seat_count], place: Shape = 1, radix: Shape = 1
  for seat, hand in dealt {
    var left = hand
    while left != 0 {
      suit = game.suit_of[cards.lowest(left)]
      place *= radix
      radix = Shape((hand & suit).count_ones() + 1)
      each_card(suit, card => { place_values[seat][card] = place })
      left &= ~suit
    }
  }

  Bounds { place_values, slots: List.filled(initial_slots, Slot {}), capacity }
}

pub fn Bounds.shape(self, hands: Hands) -> Shape {
  var shape: Shape = 0
  for seat, hand in hands {
    each_card(hand, card => { shape += @place_values[seat][card] })
  }

  shape
}

// Returns the shape that's left when each hand has played its card of a trick.
pub inline fn Bounds.shape_after(self, shape: Shape, hands: Hands, table: Cards) -> Shape {
  var rest = shape
  for seat, hand in hands { rest -= @place_values[seat][cards.lowest(hand & table)] }
  rest
}

// Starts to fetch a slot that may soon be wanted, since a large table isn't in the cache.
pub inline fn Bounds.prefetch(self, shape: Shape, leader: Seat) {
  @slots.prefetch(home_slot(@slots, shape, leader))
}

pub fn Bounds.recall(edit self, hands: Hands, shape: Shape, leader: Seat, target: Int) -> Answer? {
  @slots[find_slot(@slots, shape, leader)].tree.find(Holders(hands), target)
}

pub fn Bounds.remember(
  edit self,
  hands: Hands,
  shape: Shape,
  leader: Seat,
  target: Int,
  answer: Answer,
) {
  if @size >= @capacity {
    @slots = List.filled(initial_slots, Slot {})
    @slots_used = 0
    @size = 0
  }

  edit slot = @slots[find_slot(@slots, shape, leader)]
  @slots_used += Int(slot.tree.is_empty())
  slot.shape = shape
  slot.leader = leader
  slot.tree.add(Entry(hands, target, answer))
  @size += 1
  if @slots_used > @slots.size / 2 { @grow() }
}

fn Bounds.grow(edit self) {
  smaller = replace(edit @slots, List.filled(2 * @slots.size, Slot {}))
  for slot in take smaller {
    if slot.tree.is_empty() { continue }
    at = find_slot(@slots, slot.shape, slot.leader)
    @slots[at] = slot
  }
}

// Returns the slot for a shape and a leader, or else the free one where they belong.
inline fn find_slot(slots: [Slot], shape: Shape, leader: Seat) -> Int {
  var at = home_slot(slots, shape, leader)
  while not slots[at].tree.is_empty() and (slots[at].shape != shape or slots[at].leader != leader) {
    at = (at + 1) & (slots.size - 1)
  }

  at
}

// The factor is 2^64 over the golden ratio, so the product's top bits depend on the whole key.
inline fn home_slot(slots: [Slot], shape: Shape, leader: Seat) -> Int {
  hash = (shape.rotate_left(2) ^ u64(leader)) *% 0x9e37_79b9_7f4a_7c15
  Int(hash.mul_high(u64(slots.size)))
}
