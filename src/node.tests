const ann = 0

test "each edit gets the next number" {
  var node = Node(ann)
  wall = node.add("wall", :length, 10)
  doors = node.add("doors", :count, 4)
  node.correct(wall, 12.5)
  node.remove(doors)
  expect node.saved.latest_change == 4
  expect node.saved.takeoff.counted(wall) == 12.5
  expect node.saved.takeoff.counted(doors) is none
}

test "an item that's added again after its removal is a new item" {
  var node = Node(ann)
  first = node.add("wall", :length, 10)
  node.remove(first)
  second = node.add("wall", :length, 11)
  expect node.saved.takeoff.counted(first) is none and node.saved.takeoff.counted(second) == 11
}

test "a refused edit changes nothing" {
  var node = Node(ann)
  doors = node.add("doors", :count, 4)
  wall = node.add("wall", :length, 10)
  node.remove(wall)
  before = copy node
  expect node.add("sinks", :count, 1.5) fails :fractional_count
  expect node.correct(doors, 4.001) fails :fractional_count
  expect node.correct(wall, 11) fails :removed_item
  expect node.remove(wall) fails :removed_item
  expect node.correct(Item { ..wall, number: 9 }, 11) fails :unknown_item
  expect node.remove(Item { ..wall, number: 9 }) fails :unknown_item
  expect node == before
}
