// Why no other choice of hits gains more than the total, or finds what the hits have missed.

part of traceback

// However a hit goes on from a cell, the cell that it reaches is at least as high.
proof fn no_path_beats_its_cell<S: Key + Owned>(
  lane: Lane<S>,
  moves: [Move],
  at: Int,
  position: Int,
  last: Move,
  run_end: Int,
) {
  spec (all, scores, sequence, terms) = (lane.all, lane.scores, lane.sequence, lane.terms)

  require lane.is_finished()
  require is_path(moves, position, run_end) and run_end <= scores.position_count()
  require 0 <= at and at + hits.symbols_read(moves) <= sequence.size

  claim all[at].at(position, last) + earned(scores, sequence, moves, at, position, last)
    <= all[at + hits.symbols_read(moves)].at(run_end, moves.last() else last)

  decreases moves.size

  if moves.first() is some(move) {
    spec next_at = at + Int(move != :omitted)
    spec next_position = position + Int(move != :inserted)
    prove hits.symbols_read(moves) == Int(move != :omitted) + hits.symbols_read(moves[1..])
    if move != :omitted {
      prove all[at + 1].follows(
        all[at],
        sequence[at],
        terms.allowed_cuts(at, sequence.size),
        scores,
        terms.toll(),
      )
    }

    no_path_beats_its_cell(lane, moves[1..], next_at, next_position, move, run_end)
  }
}

// An allowed hit gains no more than the total rises along its stretch.
proof fn no_hit_beats_the_total<S: Key + Owned>(lane: Lane<S>, rival: Alignment) {
  spec (all, scores, sequence, terms) = (lane.all, lane.scores, lane.sequence, lane.terms)
  spec (start, end, moves) = (rival.start, rival.end, rival.moves)

  require lane.is_finished()
  require is_allowed(rival, terms.kind, scores.position_count(), sequence.size)

  claim all[start].total + gain_of(rival, scores, sequence, terms) <= all[end].total

  if rival.run_start == 0 {
    no_path_beats_its_cell(lane, moves, start, 0, :matched, rival.run_end)
  } else {
    prove hits.symbols_read(moves) == 1 + hits.symbols_read(moves[1..])
    prove all[start + 1].follows(
      all[start],
      sequence[start],
      terms.allowed_cuts(start, sequence.size),
      scores,
      terms.toll(),
    )
    no_path_beats_its_cell(
      lane,
      moves[1..],
      start + 1,
      rival.run_start + 1,
      :matched,
      rival.run_end,
    )
  }
}

// No stretches that end by `end` gain more than the total there.
proof fn no_choice_beats_the_total<S: Key + Owned>(
  lanes: [Lane<S>],
  rises: [Rise],
  profiles: [read Scores<S>],
  sequence: [S],
  terms: Terms,
  rivals: [Candidate],
  end: Int,
) {
  require have_read(lanes, sequence.size, profiles, sequence, terms) and agree(lanes, rises)
  require are_possible(rivals, profiles, terms.kind, sequence.size)
  require every rival in rivals { rival.alignment.end <= end }
  claim rivals.sum(rival => gain_among(rival, profiles, sequence, terms)) <= total_at(rises, end)
  decreases rivals.size

  total_never_falls(rises, end, end)
  if rivals.last() is some(last) {
    spec (earlier, own) = (rivals[..rivals.size - 1], last.alignment)
    no_choice_beats_the_total(lanes, rises, profiles, sequence, terms, earlier, own.start)
    no_hit_beats_the_total(lanes[last.profile], own)
    total_never_falls(rises, own.end, end)
  }
}

// A candidate that no hit touches could be added to them, so it can't gain anything.
proof fn the_best_miss_nothing<S: Key + Owned>(
  found: [LabeledHit],
  profiles: [read Scores<S>],
  sequence: [S],
  terms: Terms,
) {
  require are_apart(found) and every one in found { is_sound(one, profiles, sequence, terms) }
  require are_best(found, profiles, sequence, terms)
  claim miss_nothing(found, profiles, sequence, terms)

  prove every rival: Candidate {
    if is_possible(rival, profiles, terms.kind, sequence.size)
        and not is_touched(rival.alignment, found) {
      gain_among(rival, profiles, sequence, terms) <= 0
    }
  } by {
    an_untouched_rival_gains_nothing(found, profiles, sequence, terms, rival)
  }
}

proof fn an_untouched_rival_gains_nothing<S: Key + Owned>(
  found: [LabeledHit],
  profiles: [read Scores<S>],
  sequence: [S],
  terms: Terms,
  rival: Candidate,
) {
  require are_apart(found) and every one in found { is_sound(one, profiles, sequence, terms) }
  require are_best(found, profiles, sequence, terms)
  require is_possible(rival, profiles, terms.kind, sequence.size)
    and not is_touched(rival.alignment, found)
  claim gain_among(rival, profiles, sequence, terms) <= 0

  spec choice = found.map(one => candidate_of(one))
  spec i = found.find_where(one => one.hit.start >= rival.alignment.end) else found.size
  spec other = Choice { candidates: choice[..i] + [rival] + choice[i..] }
  spec rivals = other.candidates
  prove are_possible(choice, profiles, terms.kind, sequence.size)
  prove are_possible(rivals, profiles, terms.kind, sequence.size)
}
