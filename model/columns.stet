// Decides which columns of an alignment become positions of its profile.

import big { Integer }
import ./weights { Example, Percent }

// Returns the columns whose weighted share of gaps is below the limit, from left to right.
pub fn choose<S: Owned>(examples: [Example<S>], width: Size, gap_limit: Percent) -> List<Size> {
  total = weights.weight_where(examples, _ => true)
  var chosen = List<Size>()
  for column in 0..width {
    gaps = weights.weight_where(examples, cells => cells[column] is none)
    if is_below(gaps, total, gap_limit) { chosen.push(column) }
  }

  chosen
}

fn is_below(part: Integer, whole: Integer, limit: Percent) -> Bool {
  part.mul_int(100).compare(whole.mul_int(limit)) < 0
}
