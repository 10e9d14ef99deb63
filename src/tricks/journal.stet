// The bounds that one searcher has found since they were last shared with the others.
import /src/game { SuitEnds }
import ./bound { Answer, Bound, Query }
import ./keys { Key, shard_count }

const chain_bits = 14

// `earlier` is the number of the entry before this in its chain. They count from 1, so 0 is none.
pub data Entry { layout: u64, earlier: u32, turn: u16, bound: Bound }

pub inline fn Entry.key(self) -> Key { Key { layout: @layout, turn: @turn } }

// A hash table with chains. It's small enough to stay in the processor's cache.
pub type Journal {
  pub readonly entries: List<Entry> = [],
  pub readonly by_shard: List<List<u32>> = List.filled(shard_count, List<u32>()),  // Indexes.
  latest: List<u32> = List.filled(1 << chain_bits, u32(0)),
} where latest.size == 1 << chain_bits

pub fn Journal.new() -> Journal { Journal {} }

pub spec fn Journal.holds(self, key: Key, bound: Bound) -> Bool {
  any entry in @entries { entry.key() == key and entry.bound == bound }
}

inline fn chain_of(key: Key) -> Int { Int(key.hash() >> (64 - chain_bits)) }

pub inline fn Journal.recall(self, ends: SuitEnds, key: Key, query: Query) -> Answer? {
  claim if result is some(answer) {
    any bound: Bound { @holds(key, bound) and bound.answer(ends, query) == answer }
  }

  var number = @latest[chain_of(key)]
  while number != 0 {
    entry = @entries[number - 1]
    if entry.key() == key and entry.bound.answer(ends, query) is some(answer) { return answer }
    number = entry.earlier
  }

  none
}

pub inline fn Journal.remember(edit self, key: Key, bound: Bound) {
  claim every its_key: Key {
    every each: Bound {
      @holds(its_key, each) == ((old self).holds(its_key, each) or (its_key, each) == (key, bound))
    }
  }

  @by_shard[key.shard()].push(u32(@entries.size))
  @entries.push(Entry {
    layout: key.layout,
    earlier: @latest[chain_of(key)],
    turn: key.turn,
    bound,
  })

  @latest[chain_of(key)] = u32(@entries.size)
}

pub fn Journal.clear(edit self) {
  claim @entries.is_empty()

  @entries.clear()
  @latest.fill(0)
  for edit indexes in @by_shard { indexes.clear() }
}
