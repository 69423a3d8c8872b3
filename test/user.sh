#!/bin/sh
# Adds the package to a new project, and releases a program that has its own type of symbol.
#
# That release mustn't need any of this package's proofs. They'd be made again for the user's type,
# which is slow and can fail. A `must` line in kindred.stet would do that, and so would a
# `proved require` on a `pub` function.
set -eu

package=$PWD
project=$(mktemp -d)
trap 'rm -rf "$project"' EXIT

cd "$project"
stet new . tool empty > /dev/null
stet add "$package" local/kindred
rm -f src/*.tests
cat > src/main.stet <<'PROGRAM'
import local/kindred { Profile }

type Order = go(Int) | say(Text) | stop

fn main() {
  examples: List<List<Order?>> = [[:go(1), :say("hi"), :stop], [:go(2), :say("hi"), :stop]]
  profile = Profile.new(examples)
  for hit in profile.search([:stop, :go(2), :say("hi"), :stop]) {
    Console.print("{hit.start}..{hit.end}")
  }

  hits = profile.search([:go(2), :say("hi"), :stop], 0.0, :anywhere)
  for member in kindred.join_hits(hits, 10) { Console.print("{member.start}..{member.end}") }

  others: List<List<Order?>> = [[:say("bye"), :go(3), :go(4)]]
  orders: List<Order> = [:say("bye"), :go(3), :go(4), :go(1), :say("hi"), :stop]
  for found in kindred.search_all([profile, Profile.new(others)], orders, 0.0) {
    Console.print("{found.hit.start}..{found.hit.end} by {found.profile}")
  }
}
PROGRAM

stet release
[ "$(out/main)" = "$(printf '1..4\n0..3\n0..3 by 1\n3..6 by 0')" ]
if grep -E '^Proved +[0-9]+ claim' out/main.report; then exit 1; fi
