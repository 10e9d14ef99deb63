// A hash table from a key to the bounds that are known for it.
part proofs/bounds

import /src/game { SuitEnds, max_hand }
import ./blocks { Block, Blocks }
import ./bound { Answer, Bound, Query }
import ./journal { Journal }
import ./keys { Key, shard_bits, shard_count }

// It's in shards, so that several cores can add to it at once.
pub type Bounds { shards: List<Shard> } where shards.size == shard_count
  claim every shard in @shards { shard.is_sound() }

pub spec fn Bounds.holds(self, key: Key, bound: Bound) -> Bool {
  any shard in @shards { shard.holds(key, bound) }
}

// When it has about `capacity` bounds, it forgets those that were cheapest to find.
pub fn Bounds.new(capacity: Int) -> Bounds {
  claim every key: Key {
    every bound: Bound { not result.holds(key, bound) }
  }

  Bounds { shards: List.filled(shard_count, Shard { capacity: capacity / shard_count }) }
}

// Starts to fetch a slot that may soon be wanted, since a large table isn't in the cache.
pub inline fn Bounds.prefetch(self, key: Key) { @shards[key.shard()].prefetch(key) }

pub inline fn Bounds.recall(self, ends: SuitEnds, key: Key, query: Query) -> Answer? {
  claim if result is some(answer) {
    any bound: Bound { @holds(key, bound) and bound.answer(ends, query) == answer }
  }

  @shards[key.shard()].recall(ends, key, query)
}

// Adds all that's in some journals.
pub fn Bounds.absorb(edit self, journals: [read Journal]) {
  // The table may forget a bound, but it never makes one up or moves one to another key.
  claim every key: Key {
    every bound: Bound {
      if @holds(key, bound) {
        (old self).holds(key, bound) or any journal in journals { journal.holds(key, bound) }
      }
    }
  }

  @shards.parallel_each((index, edit shard) => shard.absorb(index, journals))
}

// A key and its block, packed into 16 bytes. A slot with no bounds is free.
data Slot { layout: u64 = 0, start: u32 = 0, turn: u16 = 0, size: u16 = 0 }

inline fn Slot.key(self) -> Key { Key { layout: @layout, turn: @turn } }

inline fn Slot.block(self) -> Block { Block { start: @start, size: @size } }

const initial_slots = 16

// The slots use open addressing, and at least a third of them are free.
type Shard {
  slots: List<Slot> = List.filled(initial_slots, Slot {}),
  slots_used: Int = 0,
  blocks: Blocks = Blocks.new(),
  size: Int = 0,
  capacity: Int,
}

spec fn Shard.holds(self, key: Key, bound: Bound) -> Bool {
  any slot in @slots { slot.key() == key and @blocks.holds(slot.block(), bound) }
}

// Whether a shard has nothing but what it had before, and what's in some journals.
spec fn Shard.is_from(self, before: Shard, journals: [read Journal]) -> Bool {
  every key: Key {
    every bound: Bound {
      if @holds(key, bound) {
        before.holds(key, bound) or any journal in journals { journal.holds(key, bound) }
      }
    }
  }
}

fn Shard.absorb(edit self, index: Int, journals: [read Journal]) {
  proved require @is_sound()
  claim @is_sound() and @is_from(old self, journals)

  if @size > @capacity { @forget_endings() }
  for journal in journals {
    invariant @is_sound() and @is_from(old self, journals)

    for at in journal.by_shard[index] { @prefetch(journal.entries[at].key()) }
    for at in journal.by_shard[index] {
      entry = journal.entries[at]
      @remember(entry.key(), entry.bound)
    }
  }
}

inline fn Shard.prefetch(self, key: Key) { @slots.prefetch(home_slot(@slots, key)) }

inline fn Shard.recall(self, ends: SuitEnds, key: Key, query: Query) -> Answer? {
  claim if result is some(answer) {
    any bound: Bound { @holds(key, bound) and bound.answer(ends, query) == answer }
  }

  slot = @slots[find_slot(@slots, key)]
  for bound in reverse @blocks.cells[slot.start..Int(slot.start) + slot.size] {
    if bound.answer(ends, query) is some(answer) { return answer }
  }

  none
}

fn Shard.remember(edit self, key: Key, bound: Bound) {
  proved require @is_sound()
  claim @is_sound()
  claim every its_key: Key {
    every each: Bound {
      if @holds(its_key, each) {
        (old self).holds(its_key, each) or (its_key, each) == (key, bound)
      }
    }
  }

  at = find_slot(@slots, key)
  before = @slots[at].block()
  Block { start, size } = @blocks.push(before, bound)
  @slots[at] = Slot { layout: key.layout, start, turn: key.turn, size }
  @slots_used += Int(before.size == 0)
  @size += Int(size) - before.size
  if 3 * @slots_used > 2 * @slots.size { @grow() }
}

fn Shard.grow(edit self) {
  proved require @is_sound()
  claim @is_sound() and @is_from(old self, [])

  smaller = replace(edit @slots, List.filled(2 * @slots.size, Slot {}))
  for done, slot in smaller {
    invariant @is_sound() and every each in @slots {
      each.size == 0 or any i in 0..done { smaller[i] == each }
    }

    if slot.size == 0 { continue }
    at = find_slot(@slots, slot.key())
    @slots[at] = slot
  }
}

// Keeps at most half of the bounds: those with the most tricks left. The capacity grows a little
// each time, so that even a search which needs more than that comes to an end.
fn Shard.forget_endings(edit self) {
  claim @is_sound() and @is_from(old self, [])

  var sizes = [0; max_hand + 1], fewest_kept = 0, kept = @size
  for slot in @slots { sizes[slot.key().tricks_left()] += slot.size }
  while kept > @size / 2 {
    kept -= sizes[fewest_kept]
    fewest_kept += 1
  }

  // The keys are copied in the order of their hashes, so in fewer slots they'd pile up at one end.
  slots = List.filled(@slots.size, Slot {})
  full = replace(edit self, Shard { slots, capacity: @capacity + @capacity / 64 + 1 })
  for slot in full.slots {
    invariant @is_sound() and @is_from(full, [])

    if slot.key().tricks_left() < fewest_kept { continue }
    for at in 0..slot.size {
      bound = full.blocks.cells[slot.start + at]
      @remember(slot.key(), bound)
    }
  }
}

// Returns the slot for a key, or else the free one where it belongs.
inline fn find_slot(slots: [Slot], key: Key) -> Int {
  claim 0 <= result < slots.size and (slots[result].size == 0 or slots[result].key() == key)

  var at = home_slot(slots, key)
  while slots[at].size != 0 and slots[at].key() != key {
    at = if at + 1 == slots.size { 0 } else { at + 1 }
  }

  at
}

inline fn home_slot(slots: [Slot], key: Key) -> Int {
  Int(key.hash().rotate_left(shard_bits).mul_high(u64(slots.size)))
}
