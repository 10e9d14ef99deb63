// A hash table from a key to the bounds that are known for it.
import ./bound { Answer, Bound, Query }
import ./game { SuitEnds, max_hand }
import ./journal { Journal }
import ./keys { Key, shard_bits, shard_count }

// It's in shards, so that several cores can add to it at once.
pub type Bounds { shards: List<Shard> } where shards.size == shard_count

// When it has about `capacity` bounds, it forgets those that were cheapest to find.
pub fn Bounds.new(capacity: Int) -> Bounds {
  Bounds { shards: List.filled(shard_count, Shard { capacity: capacity / shard_count }) }
}

// Starts to fetch a slot that may soon be wanted, since a large table isn't in the cache.
pub inline fn Bounds.prefetch(self, key: Key) { @shards[key.shard()].prefetch(key) }

pub inline fn Bounds.recall(self, ends: SuitEnds, key: Key, query: Query) -> Answer? {
  @shards[key.shard()].recall(ends, key, query)
}

// Adds all that's in some journals.
pub fn Bounds.absorb(edit self, journals: [read Journal]) {
  @shards.parallel_each((index, edit shard) => {
    if shard.size > shard.capacity { shard.forget_endings() }
    for journal in journals {
      for at in journal.by_shard[index] { shard.prefetch(journal.entries[at].key()) }
      for at in journal.by_shard[index] {
        shard.remember(journal.entries[at].key(), journal.entries[at].bound)
      }
    }
  })
}

// A key's bounds are the `size` from `start` on, with the newest last. A slot with none is free.
data Slot { layout: u64 = 0, start: u32 = 0, turn: u16 = 0, size: u16 = 0 }

inline fn Slot.key(self) -> Key { Key { layout: @layout, turn: @turn } }

const initial_slots = 16

// A key's bounds are in a block whose size is a power of two. When the largest is full, its older
// half is forgotten.
const block_sizes = 16
const largest_block = 1 << (block_sizes - 1)

// The slots use open addressing, and at least a third of them are free.
type Shard {
  slots: List<Slot> = List.filled(initial_slots, Slot {}),
  slots_used: Int = 0,
  blocks: List<Bound> = [],
  free_blocks: List<List<u32>> = List.filled(block_sizes, List<u32>()),  // Their starts, by size.
  size: Int = 0,
  capacity: Int,
}

inline fn Shard.prefetch(self, key: Key) { @slots.prefetch(home_slot(@slots, key)) }

inline fn Shard.recall(self, ends: SuitEnds, key: Key, query: Query) -> Answer? {
  slot = @slots[find_slot(@slots, key)]
  for bound in reverse @blocks[slot.start..Int(slot.start) + slot.size] {
    if bound.answer(ends, query) is some(answer) { return answer }
  }

  none
}

fn Shard.remember(edit self, key: Key, bound: Bound) {
  at = find_slot(@slots, key)
  var start = Int(@slots[at].start), size = Int(@slots[at].size)
  if size == 0 {
    start = @new_block(1)
    @slots_used += 1
  } else if size == largest_block {
    size /= 2
    @blocks.copy_items(start + size, start, size)
    @size -= size
  } else if size.is_power_of_two() {
    @free_blocks[size.trailing_zeros()].push(u32(start))
    outgrown = replace(edit start, @new_block(2 * size))
    @blocks.copy_items(outgrown, start, size)
  }

  @blocks[start + size] = bound
  @slots[at] = Slot { layout: key.layout, start: u32(start), turn: key.turn, size: u16(size + 1) }
  @size += 1
  if 3 * @slots_used > 2 * @slots.size { @grow() }
}

inline fn Shard.new_block(edit self, size: Int) -> Int {
  if @free_blocks[size.trailing_zeros()].pop() is some(start) { return start }
  @blocks.grow_by(size, Bound.blank())
  @blocks.size - size
}

fn Shard.grow(edit self) {
  smaller = replace(edit @slots, List.filled(2 * @slots.size, Slot {}))
  for slot in smaller {
    if slot.size == 0 { continue }
    at = find_slot(@slots, slot.key())
    @slots[at] = slot
  }
}

// Keeps at most half of the bounds: those with the most tricks left. The capacity grows a little
// each time, so that even a search which needs more than that comes to an end.
fn Shard.forget_endings(edit self) {
  var sizes = [0; max_hand + 1], fewest_kept = 0, kept = @size
  for slot in @slots { sizes[slot.key().tricks_left()] += slot.size }
  while kept > @size / 2 {
    kept -= sizes[fewest_kept]
    fewest_kept += 1
  }

  full = replace(edit self, Shard { capacity: @capacity + @capacity / 64 + 1 })
  for slot in full.slots {
    if slot.key().tricks_left() < fewest_kept { continue }
    for at in 0..slot.size { @remember(slot.key(), full.blocks[slot.start + at]) }
  }
}

// Returns the slot for a key, or else the free one where it belongs.
inline fn find_slot(slots: [Slot], key: Key) -> Int {
  var at = home_slot(slots, key)
  while slots[at].size != 0 and slots[at].key() != key {
    at = if at + 1 == slots.size { 0 } else { at + 1 }
  }

  at
}

inline fn home_slot(slots: [Slot], key: Key) -> Int {
  Int(key.hash().rotate_left(shard_bits).mul_high(u64(slots.size)))
}
