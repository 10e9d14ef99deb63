// A hash table from a key to the bounds that are known for it.
import ./bound { Answer, Bound, Query }
import ./game { SuitEnds }
import ./keys { Key }

// A key's bounds are the `size` from `start` on, with the newest last. A slot with none is free.
data Slot { layout: u64 = 0, start: u32 = 0, turn: u16 = 0, size: u16 = 0 }

inline fn Slot.key(self) -> Key { Key { layout: @layout, turn: @turn } }

const initial_slots = 16

// A key's bounds are in a block whose size is a power of two. When the largest is full, its older
// half is forgotten.
const block_sizes = 16
const largest_block = 1 << (block_sizes - 1)

// The slots use open addressing, and at least a third of them are free.
pub type Bounds {
  slots: List<Slot> = List.filled(initial_slots, Slot {}),
  slots_used: Int = 0,
  blocks: List<Bound> = [],
  free_blocks: List<List<u32>> = List.filled(block_sizes, List<u32>()),  // Their starts, by size.
  pub readonly size: Int = 0,
}

pub fn Bounds.new() -> Bounds { Bounds {} }

// Starts to fetch a slot that may soon be wanted, since a large table isn't in the cache.
pub inline fn Bounds.prefetch(self, key: Key) { @slots.prefetch(home_slot(@slots, key)) }

pub inline fn Bounds.recall(self, ends: SuitEnds, key: Key, query: Query) -> Answer? {
  slot = @slots[find_slot(@slots, key)]
  for bound in reverse @blocks[slot.start..Int(slot.start) + slot.size] {
    if bound.answer(ends, query) is some(answer) { return answer }
  }

  none
}

pub fn Bounds.remember(edit self, key: Key, bound: Bound) {
  at = find_slot(@slots, key)
  var start = Int(@slots[at].start), size = Int(@slots[at].size)
  if size == 0 {
    start = @new_block(1)
    @slots_used += 1
  } else if size == largest_block {
    size /= 2
    @blocks.copy_items(start + size, start, size)
    @size -= size
  } else if size.is_power_of_two() {
    @free_blocks[size.trailing_zeros()].push(u32(start))
    outgrown = replace(edit start, @new_block(2 * size))
    @blocks.copy_items(outgrown, start, size)
  }

  @blocks[start + size] = bound
  @slots[at] = Slot { layout: key.layout, start: u32(start), turn: key.turn, size: u16(size + 1) }
  @size += 1
  if 3 * @slots_used > 2 * @slots.size { @grow() }
}

inline fn Bounds.new_block(edit self, size: Int) -> Int {
  if @free_blocks[size.trailing_zeros()].pop() is some(start) { return start }
  @blocks.grow_by(size, Bound.blank())
  @blocks.size - size
}

fn Bounds.grow(edit self) {
  smaller = replace(edit @slots, List.filled(2 * @slots.size, Slot {}))
  for slot in smaller {
    if slot.size == 0 { continue }
    at = find_slot(@slots, slot.key())
    @slots[at] = slot
  }
}

// Returns the slot for a key, or else the free one where it belongs.
inline fn find_slot(slots: [Slot], key: Key) -> Int {
  var at = home_slot(slots, key)
  while slots[at].size != 0 and slots[at].key() != key {
    at = if at + 1 == slots.size { 0 } else { at + 1 }
  }

  at
}

inline fn home_slot(slots: [Slot], key: Key) -> Int { Int(key.hash().mul_high(u64(slots.size))) }
