// A queue that takes and frees its memory a small block at a time. One large Deque would double in
// a single step, far past what a check of memory had allowed, and would never shrink.
must only panic explicitly

const block_size = 1024

pub type BlockQueue<T> { pub readonly size: Size = 0, blocks: Deque<Deque<T>> = Deque() }
  claim @size == joined(@blocks.items()).size
  claim every block in @blocks { 1 <= block.size <= block_size }
  claim is_full_inside(@blocks.items())

spec fn is_full_inside<T>(blocks: [Deque<T>]) -> Bool {
  every i in 1..blocks.size - 1 { blocks[i].size == block_size }
}

pub spec fn BlockQueue.items(self) -> [T] { joined(@blocks.items()) }

spec fn joined<T>(blocks: [Deque<T>]) -> [T] { blocks.flat_map(block => block.items()) }

proof fn split_at_ends<T>(blocks: [Deque<T>]) {
  claim if blocks.size > 0 {
    last = blocks.size - 1
    identical(joined(blocks), blocks[0].items() + joined(blocks[1..]))
      and identical(joined(blocks), joined(blocks[..last]) + blocks[last].items())
  }
}

proof fn split_at<T>(blocks: [Deque<T>], at: Int) {
  require 0 <= at < blocks.size
  claim identical(
    joined(blocks),
    joined(blocks[..at]) + blocks[at].items() + joined(blocks[at + 1..]),
  )
}

proof fn size_before<T>(blocks: [Deque<T>], at: Int) {
  require is_full_inside(blocks), 1 <= at < blocks.size
  claim joined(blocks[..at]).size == blocks[0].size + (at - 1) * block_size

  if at > 1 { size_before(blocks, at - 1) }
}

pub fn BlockQueue.new<T>() -> BlockQueue<T> {
  claim result.items().size == 0

  BlockQueue {}
}

pub fn BlockQueue.first(self) -> read T? {
  claim identical(result, @items().first())

  proof split_at_ends(@blocks.items())
  (try @blocks.first()).first()
}

pub fn BlockQueue.last(self) -> read T? {
  claim identical(result, @items().last())

  (try @blocks.last()).last()
}

// Returns the block that has the item at this position, and the item's place in it.
fn BlockQueue.locate(self, at: Size) -> (Size, Size) {
  proved require at < @size
  claim result.0 < @blocks.size and result.1 < @blocks[result.0].size
  claim joined(@blocks.items()[..result.0]).size + result.1 == at

  past_first = Size.of(at - @blocks[0].size) else return (0, at)
  proof size_before(@blocks.items(), @blocks.size - 1)
  (1 + past_first / block_size, past_first % block_size)
}

pub fn BlockQueue.get(self, at: Size) -> read T {
  proved require at < @size
  claim identical(result, @items()[at])

  (block, place) = @locate(at)
  @blocks[block][place]
}

pub fn BlockQueue.set(edit self, at: Size, take item: T) {
  proved require at < @size
  claim identical(@items(), (old self).items()[..at] + [item] + (old self).items()[at + 1..])

  (block, place) = @locate(at)
  spec before = @blocks.items()
  proof split_at(before, block)
  @blocks[block][place] = item
  prove identical(@blocks.items()[..block], before[..block])
  prove identical(@blocks.items()[block + 1..], before[block + 1..])
  proof split_at(@blocks.items(), block)
}

pub fn BlockQueue.push_back(edit self, take item: T) {
  claim identical(@items(), (old self).items() + [item])

  @size += 1
  spec before = @blocks.items()
  if edit @blocks.last() is some(block) and block.size < block_size {
    block.push_back(item)
    prove identical(@blocks.items()[..before.size - 1], before[..before.size - 1])
    proof split_at_ends(@blocks.items())
  } else {
    var block = Deque<T>()
    block.reserve(block_size)  // Growing to that size would leave smaller pieces behind.
    block.push_back(item)
    @blocks.push_back(block)
  }
}

pub fn BlockQueue.pop_front(edit self) -> T? {
  claim if result is some(item) {
    identical([item] + @items(), (old self).items())
  } else {
    (old self).items().size == 0 and @items().size == 0
  }

  spec before = @blocks.items()
  proof split_at_ends(before)
  edit block = @blocks.first() else return none
  item = block.pop_front()
  @size -= 1
  prove identical(@blocks.items()[1..], before[1..])
  proof split_at_ends(@blocks.items())
  if @blocks[0].is_empty() { _ = @blocks.pop_front() }
  item
}
