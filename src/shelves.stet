// A map that grows and shrinks in small steps. One large Map would do either all at once, which
// would hold up scores and go far past what a check of memory had allowed.
must only panic explicitly

import crc
import ./trimmer { Trimmer }

// Trimming copies what's left, and has to be safe when memory is full. So it waits until that's
// little.
const trim_factor = 8

data Shelf<V> { entries: Map<Text, V> = Map(), trimmer: Trimmer = Trimmer(trim_factor) }

pub type Shelves<V> { shelves: List<Shelf<V>> }
  claim @shelves.size > 0

fn Shelves.shelf_of(self, key: Str) -> Size { Int(crc.crc32c(0, key)) % @shelves.size }

pub fn Shelves.new<V>(shelf_count: Size) -> Shelves<V> {
  proved require shelf_count > 0
  claim every key: Text { result.get(key) is none }

  Shelves { shelves: List.filled_by(shelf_count, _ => Shelf {}) }
}

pub fn Shelves.get(self, key: Str) -> read V? { @shelves[@shelf_of(key)].entries.get(key) }

pub fn Shelves.put(edit self, key: Str, take value: V) {
  claim identical(@get(key), some(value))
  claim every other: Text {
    other == key or identical(@get(other), (old self).get(other))
  }

  @shelves[@shelf_of(key)].entries[key] = value
}

pub fn Shelves.remove(edit self, key: Str) -> V? {
  claim identical(result, (old self).get(key)) and @get(key) is none
  claim every other: Text {
    other == key or identical(@get(other), (old self).get(other))
  }

  edit shelf = @shelves[@shelf_of(key)]
  value = try shelf.entries.swap_remove(key)
  shelf.trimmer.trim(edit shelf.entries)
  value
}

pub fn Shelves.is_empty(self) -> Bool { @shelves.all(shelf => shelf.entries.is_empty()) }
