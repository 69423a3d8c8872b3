// Searches for fragments, as a user of the package sees them.

import kindred { SearchKind }
import ./common { found_in, hits_in, long, profile_of }

test "a whole member pays 2 bits where cuts are allowed" {
  (text, kind) = ("xx{long}xx", each(SearchKind.ends, :anywhere))
  expect found_in(text, :whole, each(5.0, 47.0)) == ["2..18 run 0..16 48.25"]
  expect found_in(text, kind) == ["2..18 run 0..16 46.25"]
  expect found_in(text, kind, 47.0) == []
}

test "a search is whole unless another kind is chosen" {
  (profile, sequence) = (profile_of([long]), "LMNOPxx{long}".char_list())
  expect profile.search(sequence) == profile.search(sequence, kind: :whole)
}

test "a fragment is found where its cuts are allowed" {
  expect found_in("xxFGHIJKxx", each(SearchKind.whole, :ends)) == []
  expect found_in("xxFGHIJKxx", :anywhere) == ["2..8 run 5..11 8.15"]
  expect found_in("FGHIJK", each(SearchKind.ends, :anywhere)) == ["0..6 run 5..11 8.15"]

  hits = hits_in("xxFGHIJKxx", :anywhere)
  expect hits[0].steps == List.filled_by(6, i => kindred.Step.matched(5 + i, 2 + i))
}

test "each kind cuts hits in its own places" {
  text = "LMNOPxxFGHIJKxxABCDE"
  (first, last) = ("0..5 run 11..16 9.14", "15..20 run 0..5 9.10")
  expect found_in(text, :whole) == ["2..18 run 0..16 7.38"]
  expect found_in(text, :ends) == [first, last]
  expect found_in(text, :anywhere) == [first, "7..13 run 5..11 8.15", last]
}

test "a fragment may have gaps inside it" {
  (text, kind) = ("DEFGxHIJLMN", each(SearchKind.ends, :anywhere))
  expect found_in(text, kind, 0.0) == ["0..11 run 3..14 7.99"]

  hits = hits_in(text, kind, 0.0)
  expect hits[0].alignment_text(text.char_list(), "") == "DEFG[x]HIJ-LMN"
}

test "a fragment that fits two runs gets the first" {
  profile = profile_of(["GHIABCDJKABCDLMN"])
  expect found_in("xxABCDxx", :anywhere, 0.0, profile) == ["2..6 run 3..7 0.58"]
}

test "every kind finds members that touch, and nothing in an empty sequence" {
  kind = each(SearchKind.all)
  score = if kind == :whole { "48.25" } else { "46.25" }
  expect found_in(long.repeat(2), kind) == ["0..16 run 0..16 {score}", "16..32 run 0..16 {score}"]
  expect found_in("", kind, each(0.0, 5.0)) == []
}

test "nothing is above an infinite threshold, whatever the prices" {
  expect found_in(long, each(SearchKind.all), F64.infinity()) == []
}

test "a profile of one position is never cut, though its hits pay" {
  profile = profile_of(["A"], background: long)
  whole = profile.search("BAB".char_list(), 0.0)
  hits = profile.search("BAB".char_list(), 0.0, each(SearchKind.ends, :anywhere))
  expect hits.map(hit => (hit.steps, hit.score + 2.0)) == whole.map(hit => (hit.steps, hit.score))
  expect hits.size == 1
}
