// Reads a list such as "a b | c", in which the bar is the line of worthiness.
pub fn ranking_of(written: Str) -> Ranking {
  words = written.words().list().map(word => Text(word))
  Ranking {
    order: words.filter(word => word != "|"),
    worthy_count: words.find("|") else panic("a ranking needs its line"),
  }
}

fn lists(senior: Str, second: Str, third: Str) -> Rankings {
  Rankings { senior: ranking_of(senior), second: ranking_of(second), third: ranking_of(third) }
}

test "the best total wins, even against the senior judge" {
  rankings = lists("a b c |", "b c a |", "b a c |")
  expect (rankings.total("a"), rankings.total("b"), rankings.total("c")) == (6, 4, 8)
  expect rankings.winner() == "b" and rankings.standings() == ["b", "a", "c"]
}

test "two marks are enough, from any two judges, and one isn't" {
  expect lists("| a", "a |", "a |").winner() == "a"
  expect lists("a |", "| a", "a |").winner() == "a"
  expect lists("a |", "a |", "| a").winner() == "a"
  expect lists("a |", "| a", "| a").winner() is none
}

test "the best total is passed over if only one judge finds it worthy" {
  rankings = lists("a b | c", "b | a c", "| a c b")
  expect rankings.standings() == ["a", "b", "c"]
  expect rankings.winner() == "b"
}

test "equal totals follow the senior judge" {
  expect lists("c a b |", "a b c |", "b c a |").winner() == "c"
  expect lists("c a b |", "a b c |", "b c a |").standings() == ["c", "a", "b"]
}

test "a tie follows the senior judge's order even below their line" {
  expect lists("| c b a", "a b | c", "b a | c").winner() == "b"
  expect lists("| b c a", "a b | c", "a b | c").winner() == "b"
}

test "the chair is withheld if each judge has a different favourite, or there are no poems" {
  expect lists("a | b c", "b | c a", "c | a b").winner() is none
  expect lists("|", "|", "|").winner() is none
}

test "the winner is the first worthy poem in the standings" {
  orders =
    ["a b c", "a c b", "b a c", "b c a", "c a b", "c b a"].map(it => ranking_of("| {it}").order)
  rankings = Rankings {
    senior: Ranking { order: orders[each(0, 4)], worthy_count: each(0..4) },
    second: Ranking { order: orders[each(0..6)], worthy_count: each(0..4) },
    third: Ranking { order: orders[each(0..6)], worthy_count: each(0, 2) },
  }

  expect rankings.winner() == rankings.standings().filter(it => rankings.is_worthy(it)).first()
}
