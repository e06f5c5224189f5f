test "items leave in the order that they came, and empty blocks are dropped" {
  count = each(0, 1, block_size, block_size + 1, 2 * block_size + 1)
  var queue = BlockQueue<Int>()
  for item in 0..count {
    queue.push_back(item)
    expect queue.first() == 0 and queue.last() == item
  }

  expect queue.blocks.size == count.ceil_div(block_size)
  for item in 0..count { expect queue.pop_front() == item }
  expect queue.pop_front() is none and queue.blocks.is_empty()
}
