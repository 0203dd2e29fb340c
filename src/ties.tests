fn wall(number: Int) -> Item { Item { author: 0, number, name: "wall", kind: :length } }

fn tie_of(first: Int, second: Int, number: Int = 1) -> Tie {
  Tie { author: 0, number, first: wall(first), second: wall(second) }
}

fn Ties.numbers_with(self, number: Int) -> List<Int> {
  @group(wall(number)).map(item => item.number).sorted()
}

test "a group has what's tied through others, from either end" {
  var ties = Ties()
  for tie in [tie_of(1, 2), tie_of(3, 2), tie_of(4, 5)] { expect ties.merge(tie, :holds) }
  expect ties.numbers_with(each(1, 2, 3)) == [1, 2, 3]
  expect ties.in_group(wall(3)) == Set.of([tie_of(1, 2), tie_of(3, 2)])
  expect ties.numbers_with(6) == [6] and ties.in_group(wall(6)).is_empty()
}

test "an old copy doesn't bring back an undone tie, but a new tie holds" {
  var ties = Ties()
  if each(true, false) { expect ties.merge(tie_of(1, 2), :holds) }
  expect ties.merge(tie_of(1, 2), :undone)
  expect not ties.merge(tie_of(1, 2), :holds)
  expect ties.numbers_with(1) == [1]

  expect ties.merge(tie_of(1, 2, number: 2), :holds)
  expect ties.numbers_with(1) == [1, 2]
}

type Wall = Int where 1 <= it <= 4

test "the order of merges and repeats don't matter" (news: List<(Wall, Wall, Status)>) {
  var forward = Ties(), backward = Ties()
  for (a, b, status) in news { _ = forward.merge(tie_of(a, b), status) }
  for (a, b, status) in news.reversed() { _ = backward.merge(tie_of(a, b), status) }
  expect forward == backward
  for (a, b, status) in news { expect not forward.merge(tie_of(a, b), status) }
}
