import ./blocks { largest_block }
import ./trick_solver { Settings }

// One suit of 64 cards.
const ends = SuitEnds { tops: 1 << 63, bottoms: 1 }

// Each number has a query of its own, and a bound that answers no other.
fn query_for(n: Int) -> Query { Query { odd: u64(n) << 1, late: 0, target: 1 } }
fn answer_for(n: Int) -> Answer { Answer { is_reached: n % 3 == 0, relevant: ~u64(1) } }
fn bound_for(n: Int) -> Bound { Bound(ends, query_for(n), answer_for(n)) }

// Small numbers make long lists, and large ones make many short lists.
fn key_for(n: Int) -> Key { Key { layout: u64(n % (1 + n / 4)), turn: u16(n % 5) } }

test "nothing is lost as the table and its lists grow" {
  var bounds = Bounds.new(100_000), one = Journal.new(), other = Journal.new()
  for n in 0..1000 {
    one.remember(key_for(n), bound_for(n))
    other.remember(key_for(n + 1000), bound_for(n + 1000))
  }

  bounds.absorb([one, other])
  for n in 0..2000 {
    expect bounds.recall(ends, key_for(n), query_for(n)) == answer_for(n)
    expect bounds.recall(ends, Key { ..key_for(n), turn: 5 }, query_for(n)) is none
    expect bounds.recall(ends, key_for(n), query_for(n + 2000)) is none
  }
}

test "the longest list forgets its older half" {
  var bounds = Shard { capacity: 0 }
  key = key_for(0)
  for n in 0..=largest_block { bounds.remember(key, bound_for(n)) }
  half = largest_block / 2
  expect bounds.size == half + 1 and bounds.recall(ends, key, query_for(half - 1)) is none
  for n in [half, largest_block] {
    expect bounds.recall(ends, key, query_for(n)) == answer_for(n)
  }
}

test "a full shard keeps the bounds with the most tricks left" {
  var shard = Shard { capacity: 99 }
  keys = List.filled_by(100, n => Key { layout: u64(n), turn: u16(4 * (n / 10)) })
  for n, key in keys { shard.remember(key, bound_for(n)) }
  shard.forget_endings()
  expect shard.size == 50 and shard.capacity > 99
  for n, key in keys {
    expect shard.recall(ends, key, query_for(n)) == if n >= 50 { answer_for(n) } else { none }
  }
}

// This is the size of a real shard when it fills. What would fail is the limit on a test's work.
test "a shard with a great many keys forgets quickly" {
  var shard = Shard { capacity: 0 }
  for n in 0..1_000_000 {
    shard.remember(Key { layout: u64(n), turn: u16(4 * (n % 10)) }, bound_for(n))
  }

  shard.forget_endings()
  expect shard.size == 500_000
}

// A game of many suits has a key for each bound, and one of long suits has few. Nothing that the
// table does as it grows, fills or forgets may take more work than a test is allowed.
test "a table of the real size keeps up, whatever its keys" {
  (bounds_per_key, spacing, levels) = each((1, 1, 2), (1, 1 << 40, 10), (2, 81, 3), (500, 1, 10))
  capacity = Settings {}.capacity / shard_count
  var shard = Shard { capacity }, journal = Journal.new(), added = 0
  while added < 2 * capacity {
    journal.clear()
    for n in added..added + 10_000 {
      number = n / bounds_per_key
      journal.remember(
        Key { layout: u64(number * spacing), turn: u16(4 * (number % levels)) },
        bound_for(n),
      )
    }

    for index in 0..shard_count { shard.absorb(index, [journal]) }
    added += journal.entries.size
  }

  expect 0 < shard.size <= shard.capacity + journal.entries.size and shard.capacity > capacity
}
