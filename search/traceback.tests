import ./helpers { simple_scores }
import ./scores { threshold_score }
import ./terms { SearchKind }

fn found_in(
  text: Str,
  threshold: F64,
  word: Str = "ABC",
  wrong_cost: Int = 3,
  kind: SearchKind = :whole,
) -> List<Text> {
  sequence = text.char_list()
  asked = Terms { kind, threshold: threshold_score(threshold) }
  scores = simple_scores(word, wrong_cost)
  best_hits([scores], sequence, asked).map(one => {
    hit = one.hit
    "{hit.start}..{hit.end} {hit.alignment_text(sequence, "")} {hit.score}"
  })
}

test "each kind of step is traced" {
  expect found_in("xABxxCxxxxAC", 1.0) == ["1..6 AB[x][x]C 10", "10..12 A-C 6"]
  expect found_in("BCxAB", 1.0) == ["0..2 -BC 6", "3..5 AB- 6"]
}

test "a tie between alignments goes to a match" {
  expect found_in("AxC", 1.0) == ["0..3 AxC 5"]  // "A[x]-C" scores 5 too.
}

test "a tie goes to an insertion before an omission, reading from the right" {
  expect found_in("AxC", 1.0, wrong_cost: 4) == ["0..3 A-[x]C 5"]  // "A[x]-C" scores 5 too.
}

test "a tie for the last step goes to a match" {
  expect found_in("AB", 3.0, word: "ABB") == ["0..2 A-B 6"]  // "AB-" scores 6 too.
}

test "of two overlapping hits that tie, the one that ends first wins" {
  expect found_in("ABABA", 7.0, word: "ABA") == ["0..3 ABA 12"]
}

test "hits may touch" {
  expect found_in("ABCABC", 1.0) == ["0..3 ABC 12", "3..6 ABC 12"]
  expect found_in("ABBC", 0.0) == ["0..2 AB- 6", "2..4 -BC 6"]
}

test "a hit has to score above the threshold" {
  expect found_in("ABC", 12.0) == []
  expect found_in("ABC", 11.999_999_999) == ["0..3 ABC 12"]
  expect found_in("ABC", each(F64.max_value(), F64.infinity())) == []
}

test "an empty sequence has no hits" { expect found_in("", 0.0) == [] }

// With 16 positions a cut costs 4 bits, which is as much as two omissions.
fn fragments_in(text: Str, word: Str = "ABCDEFGHIJKLMNOP") -> List<Text> {
  found_in(text, 0.0, word, kind: :anywhere)
}

test "an alignment that goes on wins a tie with one whose beginning is cut" {
  expect fragments_in("CDEF") == ["0..4 --CDEF 6"]
  expect fragments_in("DEFG") == ["0..4 DEFG 6"]
  expect fragments_in("DGHIJ") == ["0..5 D--GHIJ 6"]  // "GHIJ" scores 6 too.
}

test "of two hits that tie and end at the same symbol, the one whose run ends first wins" {
  expect fragments_in("KLMN") == ["0..4 KLMN 6"]  // "KLMN--" scores 6 too.
  expect fragments_in("LMNO") == ["0..4 LMNO- 8"]
}

test "of two overlapping fragments that tie, the one that ends first wins" {
  expect fragments_in("DEFGLM") == ["0..4 DEFG 6"]     // "DEFG----LM" scores 6 too.
  expect fragments_in("DEFGxxxxH") == ["0..4 DEFG 6"]  // "DEFG[x][x][x][x]H" scores 6 too.
}
