// What an alignment earns, and what it means for hits to be the best. This is only used by claims,
// and says nothing of how the search works.

import ../model/moves { Move }
import ./hits { Hit, LabeledHit, moves_of, symbols_read }
import ./scores { Scores }
import ./stretches { Bounds, Stretch, are_apart }
import ./terms { SearchKind, Terms }

// A stretch, a run of a profile's positions, and the moves that align them.
pub spec data Alignment { start: Int, end: Int, run_start: Int, run_end: Int, moves: List<Move> }

pub spec fn alignment_of(hit: Hit) -> Alignment {
  Alignment {
    start: hit.start,
    end: hit.end,
    run_start: hit.run_start,
    run_end: hit.run_end,
    moves: moves_of(hit),
  }
}

// An alignment with the profile that has this index in a search's list.
pub spec data Candidate { profile: Int, alignment: Alignment }

pub Candidate is Stretch {
  spec fn bounds(self) -> Bounds { Bounds { start: @alignment.start, end: @alignment.end } }
}

// Unlike a plain list in an `every`, this has no limit on its size.
pub spec data Choice { candidates: List<Candidate> }

pub spec fn candidate_of(one: LabeledHit) -> Candidate {
  Candidate { profile: one.profile, alignment: alignment_of(one.hit) }
}

// The moves pass each position from `position` up to `count`, and only insert between two of them.
pub spec fn is_path(moves: [Move], position: Int, count: Int) -> Bool {
  move = moves.first() else return position == count
  0 <= position < count
    and (position > 0 or move != :inserted)
    and is_path(moves[1..], position + Int(move != :inserted), count)
}

// The moves align the stretch with the run, among `size` symbols and `count` positions. They're
// only cut where this kind of search allows, and the move at a cut is a match.
pub spec fn is_allowed(alignment: Alignment, kind: SearchKind, count: Int, size: Int) -> Bool {
  0 <= alignment.start
    and alignment.start + symbols_read(alignment.moves) == alignment.end <= size
    and 0 <= alignment.run_start < alignment.run_end <= count
    and is_path(alignment.moves, alignment.run_start, alignment.run_end)
    and (alignment.run_start == 0
      or is_fair_cut(alignment.moves.first(), kind, alignment.start == 0))
    and (alignment.run_end == count
      or is_fair_cut(alignment.moves.last(), kind, alignment.end == size))
}

spec fn is_fair_cut(move: Move?, kind: SearchKind, is_at_edge: Bool) -> Bool {
  move == some(Move.matched) and (kind == :anywhere or (kind == :ends and is_at_edge))
}

// What the moves score, from the symbol at `at`, this position, and the move before them.
pub spec fn earned<S: Key + Owned>(
  scores: Scores<S>,
  sequence: [S],
  moves: [Move],
  at: Int,
  position: Int,
  last: Move,
) -> Int {
  move = moves.first() else return 0
  step_score(scores, sequence, move, at, position, last) + earned(
    scores,
    sequence,
    moves[1..],
    at + Int(move != :omitted),
    position + Int(move != :inserted),
    move,
  )
}

pub spec fn step_score<S: Key + Owned>(
  scores: Scores<S>,
  sequence: [S],
  move: Move,
  at: Int,
  position: Int,
  last: Move,
) -> Int {
  match move {
    :matched => scores.matching.at(position, last)
      + if 0 <= at < sequence.size { scores.bonus(sequence[at], position) } else { 0 }
    :inserted => scores.inserting.at(position, last)
    :omitted => scores.omitting.at(position, last)
  }
}

// What an alignment earns. The match at a cut beginning has no move before it.
pub spec fn earned_by<S: Key + Owned>(
  alignment: Alignment,
  scores: Scores<S>,
  sequence: [S],
) -> Int {
  (at, position) = (alignment.start, alignment.run_start)
  if position == 0 {
    return earned(scores, sequence, alignment.moves, at, 0, :matched)
  }

  if not (0 <= at < sequence.size and alignment.moves.size > 0) { return 0 }
  scores.symbol_alone(sequence[at], position)
    + earned(scores, sequence, alignment.moves[1..], at + 1, position + 1, :matched)
}

// What an alignment earns, less 2 bits outside a whole search, and less the price of each cut.
pub spec fn score_of<S: Key + Owned>(
  alignment: Alignment,
  scores: Scores<S>,
  sequence: [S],
  kind: SearchKind,
) -> Int {
  earned_by(alignment, scores, sequence)
    - (if kind == :whole { 0 } else { 2 * 1_048_576 })
    - (if alignment.run_start > 0 { scores.cut_price } else { 0 })
    - (if alignment.run_end < scores.position_count() { scores.cut_price } else { 0 })
}

// The hit scores what it earns less its prices, and is above the threshold.
pub spec fn is_scored<S: Key + Owned>(
  hit: Hit,
  scores: Scores<S>,
  sequence: [S],
  terms: Terms,
) -> Bool {
  units = score_of(alignment_of(hit), scores, sequence, terms.kind)
  terms.threshold < units <= Int.max_value() and identical(hit.score, F64(units) / 1_048_576.0)
}

// The candidate names one of the profiles, and is allowed for that one.
pub spec fn is_possible<S: Key + Owned>(
  candidate: Candidate,
  profiles: [read Scores<S>],
  kind: SearchKind,
  size: Int,
) -> Bool {
  0 <= candidate.profile < profiles.size
    and is_allowed(candidate.alignment, kind, profiles[candidate.profile].position_count(), size)
}

// Each candidate is possible, and they're apart.
pub spec fn are_possible<S: Key + Owned>(
  choice: [Candidate],
  profiles: [read Scores<S>],
  kind: SearchKind,
  size: Int,
) -> Bool {
  (every candidate in choice { is_possible(candidate, profiles, kind, size) }) and are_apart(choice)
}

// The hit is allowed for the profile that it names, and has the score that that one gives it.
pub spec fn is_sound<S: Key + Owned>(
  one: LabeledHit,
  profiles: [read Scores<S>],
  sequence: [S],
  terms: Terms,
) -> Bool {
  is_possible(candidate_of(one), profiles, terms.kind, sequence.size)
    and is_scored(one.hit, profiles[one.profile], sequence, terms)
}

// How much an alignment exceeds the threshold by.
pub spec fn gain_of<S: Key + Owned>(
  alignment: Alignment,
  scores: Scores<S>,
  sequence: [S],
  terms: Terms,
) -> Int {
  score_of(alignment, scores, sequence, terms.kind) - terms.threshold
}

// The same, by the candidate's own profile.
pub spec fn gain_among<S: Key + Owned>(
  candidate: Candidate,
  profiles: [read Scores<S>],
  sequence: [S],
  terms: Terms,
) -> Int {
  if not 0 <= candidate.profile < profiles.size { return 0 }
  gain_of(candidate.alignment, profiles[candidate.profile], sequence, terms)
}

// No other allowed choice of profiles, stretches, runs and moves gains more than these hits.
pub spec fn are_best<S: Key + Owned>(
  found: [LabeledHit],
  profiles: [read Scores<S>],
  sequence: [S],
  terms: Terms,
) -> Bool {
  gain = found.sum(one => gain_among(candidate_of(one), profiles, sequence, terms))
  every other: Choice {
    if are_possible(other.candidates, profiles, terms.kind, sequence.size) {
      other.candidates.sum(rival => gain_among(rival, profiles, sequence, terms)) <= gain
    }
  }
}

// Whatever could be a hit of any of the profiles has a symbol in common with one of these.
pub spec fn miss_nothing<S: Key + Owned>(
  found: [LabeledHit],
  profiles: [read Scores<S>],
  sequence: [S],
  terms: Terms,
) -> Bool {
  every rival: Candidate {
    if is_possible(rival, profiles, terms.kind, sequence.size)
        and gain_among(rival, profiles, sequence, terms) > 0 {
      is_touched(rival.alignment, found)
    }
  }
}

pub spec fn is_touched(alignment: Alignment, found: [LabeledHit]) -> Bool {
  any one in found {
    one.hit.start < alignment.end and alignment.start < one.hit.end
  }
}
