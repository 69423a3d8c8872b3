// Lemmas about merging.

part of merging

proof fn no_choice_beats_the_total(
  candidates: [LabeledHit],
  totals: [i128],
  threshold: Int,
  rivals: [LabeledHit],
  count: Int,
) {
  require ends_rise(candidates) and 0 <= count <= candidates.size
  require totals.size == candidates.size + 1 and are_totals(totals, candidates, threshold)
  require never_overlap(rivals) and every rival in rivals { is_among(rival, candidates[..count]) }
  claim total_gain(rivals, threshold) <= totals[count]
  decreases rivals.size

  if rivals.last() is some(last) {
    if candidates[..count].find_where(candidate => identical(candidate, last)) is some(i) {
      earlier = rivals[..rivals.size - 1]
      no_choice_beats_the_total(candidates, totals, threshold, earlier, clear_of(candidates, i))
    }
  }
}

proof fn one_profile_keeps_its_hits(found: [List<Hit>], chosen: [LabeledHit], threshold: Int) {
  require never_overlap(chosen) and every one in chosen { is_from(one, found) }
  require every own in found {
    every hit in own { hit.units <= threshold or is_touched(hit, chosen) }
  }

  claim if found is [own] and are_apart(own) and every hit in own { hit.units > threshold } {
    identical(chosen.map(one => one.hit), own)
  }

  if found is [own] and are_apart(own) and every hit in own { hit.units > threshold } {
    touching_all_is_keeping_all(own, chosen)
  }
}

// Among hits that are apart, each can only be touched by itself.
proof fn touching_all_is_keeping_all(own: [Hit], chosen: [LabeledHit]) {
  require are_apart(own) and never_overlap(chosen)
  require every one in chosen {
    any hit in own { identical(hit, one.hit) }
  }

  require every hit in own { is_touched(hit, chosen) }
  claim identical(chosen.map(one => one.hit), own)
  decreases own.size

  if own.size > 0 {
    prove chosen.size > 0 and identical(chosen[chosen.size - 1].hit, own[own.size - 1])
    touching_all_is_keeping_all(own[..own.size - 1], chosen[..chosen.size - 1])
  }
}
