// Packs a row's numbers into one list, which for a short profile takes far less memory than three
// do. A lane keeps its earlier rows this way.

part of rows

pub spec fn Row.packed(self) -> [Int] { [@total] + @matched + @inserted + @omitted }

pub fn Row.packed_size(self) -> Size {
  claim result == @packed().size == 3 * @position_count() + 4

  1 + 3 * @matched.size
}

pub fn Row.pack(self, edit numbers: List<Int>) {
  claim numbers == old numbers + @packed()

  numbers.push(@total)
  numbers.extend(@matched)
  numbers.extend(@inserted)
  numbers.extend(@omitted)
}

internal fn Row.unpack(numbers: [Int], original: ProofOnly<Row>) -> Row {
  proved require numbers == original.packed()
  claim identical(result, original)

  (lists, size) = (numbers[1..], numbers.size / 3)
  Row {
    total: numbers[0],
    matched: copy lists[..size],
    inserted: copy lists[size..2 * size],
    omitted: copy lists[2 * size..],
  }
}
