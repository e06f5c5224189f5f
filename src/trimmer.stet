// A Map stays as large as it has ever been. A Trimmer frees one's spare room each time that it has
// shrunk by a factor, which is seldom enough to add only a constant to the cost of taking out a
// key.
must only panic explicitly

pub type Factor = Int where it >= 2

pub type Trimmer { factor: Factor, peak_size: Size = 0 }

pub fn Trimmer.new(factor: Factor = 2) -> Trimmer { Trimmer { factor } }

// Call this after taking out each key.
pub fn Trimmer.trim<K: Key, V>(edit self, edit map: Map<K, V>) {
  @peak_size = max(@peak_size, map.size)
  if map.size < @peak_size / @factor {
    map.shrink_to_fit()
    @peak_size = map.size
  }
}
