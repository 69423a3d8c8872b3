// A lemma about members.

part of members

// The last run covers anew just those of its positions that lie past the run before it.
proof fn a_run_adds_its_new_positions(pieces: [Hit], covered_to: Int, end: Int) {
  spec earlier = pieces[..pieces.size - 1]
  spec last = pieces[pieces.size - 1]

  require pieces.size > 0 and runs_advance(pieces) and 0 <= end <= last.run_end
  require covered_to == if earlier.last() is some(hit) { hit.run_end } else { 0 }

  claim covered_below(pieces, end)
    == covered_below(earlier, min(end, covered_to)) + max(0, end - max(last.run_start, covered_to))

  decreases end

  if end > 0 { a_run_adds_its_new_positions(pieces, covered_to, end - 1) }
}
