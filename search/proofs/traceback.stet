// Lemmas about following a trellis back.

part of traceback

spec fn traced(start: Int, run_start: Int, moves: [Move]) -> Alignment {
  end = start + hits.symbols_read(moves)
  Alignment { start, end, run_start, run_end: run_start + hits.positions_passed(moves), moves }
}

// A hit can be under way in this cell, since the positions that are left could make up its score.
spec fn is_in_reach(score: Int, position: Int, count: Int) -> Bool {
  score >= (position - count) * max_step
}

// A cell that's in reach holds the best way to it from the cell before.
proof fn step_back<S: Key + Owned>(
  all: [Row],
  scores: Scores<S>,
  sequence: [S],
  terms: Terms,
  at: Int,
  position: Int,
  move: Move,
) {
  spec count = scores.position_count()
  spec earlier = at - Int(move != :omitted)
  spec passed = position - Int(move != :inserted)

  require are_rows(all, scores, sequence, terms)
  require 0 <= at <= sequence.size and 0 < position <= count
  require is_in_reach(all[at].at(position, move), position, count)

  claim earlier >= 0 and passed < count
  claim all[at].at(position, move)
    == if move == :matched {
      all[earlier].best_match(scores, passed, terms.allowed_cuts(earlier, sequence.size))
        + scores.bonus(sequence[earlier], passed)
    } else {
      all[earlier].best_way(scores.of(move), passed)
    }
}

// A later row's total is never lower.
proof fn totals_rise<S: Key + Owned>(
  all: [Row],
  scores: Scores<S>,
  sequence: [S],
  terms: Terms,
  from: Int,
  to: Int,
) {
  require are_rows(all, scores, sequence, terms) and 0 <= from <= to <= sequence.size
  claim all[from].total <= all[to].total
  decreases to

  if from < to { totals_rise(all, scores, sequence, terms, from, to - 1) }
}

// However a hit goes on from a cell, the cell that it reaches is at least as high.
proof fn no_path_beats_its_cell<S: Key + Owned>(
  all: [Row],
  scores: Scores<S>,
  sequence: [S],
  terms: Terms,
  moves: [Move],
  at: Int,
  position: Int,
  last: Move,
  run_end: Int,
) {
  require are_rows(all, scores, sequence, terms)
  require is_path(moves, position, run_end) and run_end <= scores.position_count()
  require 0 <= at and at + hits.symbols_read(moves) <= sequence.size
  claim all[at].at(position, last) + earned(scores, sequence, moves, at, position, last)
    <= all[at + hits.symbols_read(moves)].at(run_end, moves.last() else last)
  decreases moves.size

  if moves.first() is some(move) {
    spec next_at = at + Int(move != :omitted)
    spec next_position = position + Int(move != :inserted)
    prove hits.symbols_read(moves) == Int(move != :omitted) + hits.symbols_read(moves[1..])
    if move != :omitted {
      prove all[at + 1].follows(
        all[at],
        sequence[at],
        terms.allowed_cuts(at, sequence.size),
        scores,
        terms.toll(),
      )
    }

    no_path_beats_its_cell(
      all,
      scores,
      sequence,
      terms,
      moves[1..],
      next_at,
      next_position,
      move,
      run_end,
    )
  }
}

// An allowed hit gains no more than the total rises along its stretch.
proof fn no_hit_beats_the_total<S: Key + Owned>(
  all: [Row],
  scores: Scores<S>,
  sequence: [S],
  terms: Terms,
  rival: Alignment,
) {
  spec (start, end, moves) = (rival.start, rival.end, rival.moves)

  require are_rows(all, scores, sequence, terms)
  require is_allowed(rival, terms.kind, scores.position_count(), sequence.size)

  claim all[start].total + gain_of(rival, scores, sequence, terms) <= all[end].total

  if rival.run_start == 0 {
    no_path_beats_its_cell(all, scores, sequence, terms, moves, start, 0, :matched, rival.run_end)
  } else {
    prove hits.symbols_read(moves) == 1 + hits.symbols_read(moves[1..])
    prove all[start + 1].follows(
      all[start],
      sequence[start],
      terms.allowed_cuts(start, sequence.size),
      scores,
      terms.toll(),
    )
    no_path_beats_its_cell(
      all,
      scores,
      sequence,
      terms,
      moves[1..],
      start + 1,
      rival.run_start + 1,
      :matched,
      rival.run_end,
    )
  }
}

// No stretches that end by `end` gain more than the total there.
proof fn no_choice_beats_the_total<S: Key + Owned>(
  lanes: [Lane<S>],
  rises: [Rise],
  profiles: [read Scores<S>],
  sequence: [S],
  terms: Terms,
  rivals: [Candidate],
  end: Int,
) {
  require have_read(lanes, sequence.size, profiles, sequence, terms) and agree(lanes, rises)
  require are_possible(rivals, profiles, terms.kind, sequence.size)
  require every rival in rivals { rival.alignment.end <= end }
  claim rivals.sum(rival => gain_among(rival, profiles, sequence, terms)) <= total_at(rises, end)
  decreases rivals.size

  total_never_falls(rises, end, end)
  if rivals.last() is some(last) {
    spec (earlier, own) = (rivals[..rivals.size - 1], last.alignment)
    no_choice_beats_the_total(lanes, rises, profiles, sequence, terms, earlier, own.start)
    no_hit_beats_the_total(lanes[last.profile].all, profiles[last.profile], sequence, terms, own)
    total_never_falls(rises, own.end, end)
  }
}

// A candidate that no hit touches could be added to them, so it can't gain anything.
proof fn the_best_miss_nothing<S: Key + Owned>(
  found: [LabeledHit],
  profiles: [read Scores<S>],
  sequence: [S],
  terms: Terms,
) {
  require are_apart(found) and every one in found { is_sound(one, profiles, sequence, terms) }
  require are_best(found, profiles, sequence, terms)
  claim miss_nothing(found, profiles, sequence, terms)

  prove every rival: Candidate {
    if is_possible(rival, profiles, terms.kind, sequence.size)
        and not is_touched(rival.alignment, found) {
      gain_among(rival, profiles, sequence, terms) <= 0
    }
  } by {
    an_untouched_rival_gains_nothing(found, profiles, sequence, terms, rival)
  }
}

proof fn an_untouched_rival_gains_nothing<S: Key + Owned>(
  found: [LabeledHit],
  profiles: [read Scores<S>],
  sequence: [S],
  terms: Terms,
  rival: Candidate,
) {
  require are_apart(found) and every one in found { is_sound(one, profiles, sequence, terms) }
  require are_best(found, profiles, sequence, terms)
  require is_possible(rival, profiles, terms.kind, sequence.size)
    and not is_touched(rival.alignment, found)
  claim gain_among(rival, profiles, sequence, terms) <= 0

  spec choice = found.map(one => candidate_of(one))
  spec i = found.find_where(one => one.hit.start >= rival.alignment.end) else found.size
  spec other = Choice { candidates: choice[..i] + [rival] + choice[i..] }
  spec rivals = other.candidates
  prove are_possible(choice, profiles, terms.kind, sequence.size)
  prove are_possible(rivals, profiles, terms.kind, sequence.size)
}
