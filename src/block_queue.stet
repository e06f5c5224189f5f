// A queue that takes and frees its memory a small block at a time. One large Deque would double in
// a single step, far past what a check of memory had allowed, and would never shrink.
must only panic explicitly

const block_size = 1024

pub type BlockQueue<T> { pub readonly size: Size = 0, blocks: Deque<Deque<T>> = Deque() }
  claim @size == joined(@blocks.items()).size
  claim every block in @blocks { 1 <= block.size <= block_size }

pub spec fn BlockQueue.items(self) -> [T] { joined(@blocks.items()) }

spec fn joined<T>(blocks: [Deque<T>]) -> [T] { blocks.flat_map(block => block.items()) }

proof fn split_at_ends<T>(blocks: [Deque<T>]) {
  claim if blocks.size > 0 {
    last = blocks.size - 1
    identical(joined(blocks), blocks[0].items() + joined(blocks[1..]))
      and identical(joined(blocks), joined(blocks[..last]) + blocks[last].items())
  }
}

pub fn BlockQueue.new<T>() -> BlockQueue<T> {
  claim result.items().size == 0

  BlockQueue {}
}

pub fn BlockQueue.first(self) -> read T? {
  claim identical(result, @items().first())

  proof split_at_ends(@blocks.items())
  (try @blocks.first()).first()
}

pub fn BlockQueue.last(self) -> read T? {
  claim identical(result, @items().last())

  (try @blocks.last()).last()
}

pub fn BlockQueue.push_back(edit self, take item: T) {
  claim identical(@items(), (old self).items() + [item])

  @size += 1
  spec before = @blocks.items()
  if edit @blocks.last() is some(block) and block.size < block_size {
    block.push_back(item)
    prove identical(@blocks.items()[..before.size - 1], before[..before.size - 1])
    proof split_at_ends(@blocks.items())
  } else {
    @blocks.push_back(Deque.of([item]))
  }
}

pub fn BlockQueue.pop_front(edit self) -> T? {
  claim if result is some(item) {
    identical([item] + @items(), (old self).items())
  } else {
    (old self).items().size == 0 and @items().size == 0
  }

  spec before = @blocks.items()
  proof split_at_ends(before)
  edit block = @blocks.first() else return none
  item = block.pop_front()
  @size -= 1
  prove identical(@blocks.items()[1..], before[1..])
  proof split_at_ends(@blocks.items())
  if @blocks[0].is_empty() { _ = @blocks.pop_front() }
  item
}
