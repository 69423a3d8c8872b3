// What it means for hits, members or any other stretches of a sequence to be apart.

// Whatever takes up the symbols `start..end` of a sequence.
pub trait Stretch {
  spec bounds(self) -> Bounds
}

pub spec data Bounds { start: Int, end: Int }

// The stretches are in order and don't overlap: each ends before any later one starts.
pub spec fn are_apart<T: Stretch>(items: [T]) -> Bool {
  every j in 0..items.size {
    every i in 0..j { items[i].bounds().end <= items[j].bounds().start }
  }
}
