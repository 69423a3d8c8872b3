// Compares the search with one that tries every alignment, using only a profile's public odds.

import kindred { Move, Percent, Profile, SearchKind }
import ./scoring {
  cut_price, earned, hit_price, move_score, rounding_of, rounding_per_step, symbol_score,
}
import ../model/helpers { Note, SmallRows, lists_of }

type ShortTune = List<Note> where it.size <= 7
type Tenths = Int where 0 <= it <= 15

// This sample makes two of the notes rare, so that short tunes often have hits.
const mostly_low: List<Note> = List.filled(30, Note.low)

// The best score of any alignment of all these notes with the positions that are left, or with the
// first few of them for `end_price`.
fn best_alignment(
  profile: Profile<Note>,
  notes: [Note],
  position: Size,
  last: Move,
  end_price: F64,
) -> F64 {
  if position == profile.positions.size {
    return if notes.is_empty() { 0.0 } else { -F64.infinity() }
  }

  by_omitting = move_score(profile, position, last, :omitted)
    + best_alignment(profile, notes, position + 1, :omitted, end_price)
  if notes.is_empty() {
    return if last == :matched { max(by_omitting, -end_price) } else { by_omitting }
  }

  by_inserting = move_score(profile, position, last, :inserted)
    + best_alignment(profile, notes[1..], position, :inserted, end_price)
  by_matching = move_score(profile, position, last, :matched)
    + symbol_score(profile, position, notes[0])
    + best_alignment(profile, notes[1..], position + 1, :matched, end_price)
  max(by_matching, max(by_inserting, by_omitting))
}

// The most that any stretches that don't overlap can exceed the threshold by, in total.
fn best_gain(profile: Profile<Note>, tune: [Note], threshold: F64, kind: SearchKind) -> F64 {
  count = profile.positions.size
  var gains = List.filled(tune.size + 1, 0.0)
  for end in 1..=tune.size {
    gains[end] = gains[end - 1]
    for start in 0..end {
      end_price = cut_price(kind, end == tune.size, count)
      var score = best_alignment(profile, tune[start..end], 0, :matched, end_price)
      for first in 1..count {
        by_cutting = symbol_score(profile, first, tune[start])
          - cut_price(kind, start == 0, count)
          + best_alignment(profile, tune[start + 1..end], first + 1, :matched, end_price)
        score = max(score, by_cutting)
      }

      gains[end] = max(gains[end], gains[start] + score - hit_price(kind) - threshold)
    }
  }

  gains[tune.size]
}

// Returns none for the rows that rightly make no profile.
fn profile_of(rows: SmallRows, limit: Percent, near: Percent) -> Profile<Note>? {
  Profile.new(lists_of(rows), limit, near, background: mostly_low) catch problem {
    expect problem is :no_positions | :one_symbol
    return none
  }
}

test "hits are apart, and score what their steps earn" (
  rows: SmallRows,
  tune: List<Note>,
  tenths: Tenths,
  limit: Percent,
  near: Percent,
) {
  profile = profile_of(rows, limit, near) else return
  (threshold, kind) = (F64(tenths) / 10.0, each(SearchKind.all))
  var free_from = 0
  for hit in profile.search(tune, threshold, kind) {
    expect free_from <= hit.start < hit.end <= tune.size
    expect hit.score > threshold
    expect (hit.score - earned(profile, tune, hit, kind)).abs()
      <= rounding_of(hit, profile.positions.size)
    free_from = hit.end
  }
}

test "no other choice of hits does better than a search's" (
  rows: SmallRows,
  tune: ShortTune,
  tenths: Tenths,
  limit: Percent,
  near: Percent,
) {
  profile = profile_of(rows, limit, near) else return
  (threshold, kind) = (F64(tenths) / 10.0, each(SearchKind.all))
  gain = profile.search(tune, threshold, kind).sum(hit => hit.score - threshold)
  most_steps = tune.size * profile.positions.size
  expect (gain - best_gain(profile, tune, threshold, kind)).abs()
    <= F64(most_steps) * rounding_per_step
}
