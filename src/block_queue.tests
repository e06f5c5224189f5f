test "items leave in the order that they came, and empty blocks are dropped" {
  count = each(0, 1, block_size, block_size + 1, 2 * block_size + 1)
  var queue = BlockQueue<Int>()
  for item in 0..count {
    queue.push_back(item)
    expect queue.first() == 0 and queue.last() == item
  }

  expect queue.blocks.size == count.ceil_div(block_size)
  for item in 0..count { expect queue.pop_front() == item }
  expect queue.pop_front() is none and queue.blocks.is_empty()
}

test "an item is found by its position, however many have left" {
  var queue = BlockQueue<Int>()
  gone = each(0, 1, block_size - 1, block_size)
  for item in 0..3 * block_size + 1 { queue.push_back(item) }
  for _ in 0..gone { _ = queue.pop_front() }
  for at in 0..queue.size {
    expect queue.get(at) == gone + at
    queue.set(at, -at)
  }

  for at in 0..queue.size { expect queue.pop_front() == -at }
}
