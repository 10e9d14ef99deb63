// One suit of 64 cards.
const ends = SuitEnds { tops: 1 << 63, bottoms: 1 }

// Each number has a query of its own, and a bound that answers no other.
fn query_for(n: Int) -> Query { Query { odd: u64(n) << 1, late: 0, target: 1 } }
fn answer_for(n: Int) -> Answer { Answer { is_reached: n % 3 == 0, relevant: ~u64(1) } }
fn bound_for(n: Int) -> Bound { Bound(ends, query_for(n), answer_for(n)) }

// Small numbers make long lists, and large ones make many short lists.
fn key_for(n: Int) -> Key { Key { layout: u64(n % (1 + n / 4)), turn: u16(n % 5) } }

test "nothing is lost as the table and its lists grow" {
  var bounds = Bounds.new()
  for n in 0..2000 { bounds.remember(key_for(n), bound_for(n)) }
  for n in 0..2000 {
    expect bounds.recall(ends, key_for(n), query_for(n)) == answer_for(n)
    expect bounds.recall(ends, Key { ..key_for(n), turn: 5 }, query_for(n)) is none
    expect bounds.recall(ends, key_for(n), query_for(n + 2000)) is none
  }
}

test "the longest list forgets its older half" {
  var bounds = Bounds.new()
  key = key_for(0)
  for n in 0..=largest_block { bounds.remember(key, bound_for(n)) }
  half = largest_block / 2
  expect bounds.size == half + 1 and bounds.recall(ends, key, query_for(half - 1)) is none
  for n in [half, largest_block] {
    expect bounds.recall(ends, key, query_for(n)) == answer_for(n)
  }
}
