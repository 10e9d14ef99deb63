type FewTricks = Int where 1 <= it <= 4

test "no side is promised tricks that it can be denied" (
  seed: Int,
  follow: Follow,
  tricks_left: FewTricks,
) {
  expect find_wrong_count(seed, follow, tricks_left) is none
}
