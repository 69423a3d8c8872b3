// Joins hits into members, as a user of the package sees it.

import kindred { Distance, Hit, SearchKind, join_hits }
import sim
import tasks
import ./common { hits_in, long, profile_of, profiles_of, runs_of, short, shown }

const insertion = "x".repeat(20)

// Shows each member's stretch, the positions that it covers, and its score.
fn members_of(hits: [Hit], distance: Distance) -> List<Text> {
  join_hits(hits, distance).map(member => {
    "{member.start}..{member.end} covers {member.covered_positions} {member.score.to_fixed(2)}"
  })
}

test "a long insertion is bridged, up to the distance" {
  hits = hits_in("ABCDEFGH{insertion}IJKLMNOP", :anywhere)
  expect runs_of(hits) == ["0..8", "8..16"]
  expect members_of(hits, each(20, Int.max_value())) == ["0..36 covers 16 36.33"]
  expect members_of(hits, 19) == ["0..8 covers 8 18.15", "28..36 covers 8 18.18"]
  expect join_hits(hits, 20)[0].hits == hits
}

test "hits only join if their runs share fewer than half of the shorter one's positions" {
  hits = hits_in("ABCDEFGHIJ{insertion}GHIJKLMNOP", :anywhere)
  expect runs_of(hits) == ["0..10", "6..16"]
  expect members_of(hits, 20) == ["0..40 covers 16 48.38"]

  sharing_half = hits_in("ABCDEFGHIJ{insertion}FGHIJKLMNOP", :anywhere)
  expect runs_of(sharing_half) == ["0..10", "5..16"]
  expect join_hits(sharing_half, 20).size == 2
}

test "pieces whose runs go backward are separate members" {
  expect members_of(hits_in("LMNOPxxFGHIJKxxABCDE", :anywhere), 10)
    == ["0..5 covers 5 9.14", "7..13 covers 6 8.15", "15..20 covers 5 9.10"]
}

test "whole members are never joined" {
  hits = hits_in(long.repeat(2), each(SearchKind.all))
  members = join_hits(hits, each(0, 16, Int.max_value()))
  expect members.map(member => "{member.start}..{member.end}") == ["0..16", "16..32"]
}

test "a split member is only joined after a search anywhere" {
  text = "ABCDEFGH{insertion}IJKLMNOP"
  expect join_hits(hits_in(text, each(SearchKind.whole, :ends)), 100).size == 2
  expect join_hits(hits_in(text, :anywhere), 100).size == 1
}

test "a piece that fits an earlier run too isn't joined, unless an example has the insertion" {
  (rest, extra, gaps) = ("ABCDEFGHQRSTUVWZ", "x".repeat(30), "-".repeat(30))
  sequence = "{long}{extra}ABCDEFGH".char_list()
  hits = profile_of(["{long}{rest}"]).search(sequence, 5.0, :anywhere)
  expect runs_of(hits) == ["0..16", "0..8"]
  expect join_hits(hits, 100).size == 2

  taught = profile_of(["{long}{gaps}{rest}", "{long}{extra}{rest}"])
  expect runs_of(taught.search(sequence, 5.0, :anywhere)) == ["0..24"]
}

test "members that are joined for different profiles can overlap" {
  profiles = profiles_of([long, short])
  sequence = "ABCDEFGHxxxxxxQRSTUVWZxxxxxxIJKLMNOP".char_list()
  found = kindred.search_all(profiles, sequence, 5.0, :anywhere)
  expect shown(found) == ["0..8 by 0 18.15", "14..22 by 1 14.80", "28..36 by 0 18.18"]

  (profile, member) = each((0, "0..36 covers 16 36.33"), (1, "14..22 covers 8 14.80"))
  expect members_of(found.filter(one => one.profile == profile).map(one => one.hit), 20) == [member]
}

test "no hits give no members" {
  expect members_of(hits_in("", each(SearchKind.all)), 5) == []
}

fn is_refused(hits: [Hit]) -> Bool {
  _ = tasks.isolated(() => join_hits(hits, 20).size) catch _ { return true }
  false
}

test "hits that are out of order or overlap are refused" {
  sim.allow_panics(3)
  hits = hits_in("ABCDEFGH{insertion}IJKLMNOP", :anywhere)
  expect not is_refused(hits)
  expect is_refused(hits.reversed())
  expect is_refused([hits[0], hits[0]])
  expect is_refused([hits[0]] + hits_in("xxxxxxxIJKLMNOP", :anywhere))
}
