fn sample() -> Ranking { Ranking { order: ["a", "b", "c", "d"], worthy_count: 2 } }

test "a poem lands where it's put, and the others keep their order and their side of the line" {
  (poem, pile) = (each("a", "b", "c", "d", "new"), each(Pile.worthy, Pile.unworthy, Pile.unplaced))
  before: Text? = each(none, some("a"), some("b"), some("c"), some("gone"))
  var ranking = sample()
  ranking.place(poem, pile, before)

  expect ranking.order.count(it => it == poem) == if pile is :unplaced { 0 } else { 1 }
  expect ranking.finds_worthy(poem) == (pile is :worthy)
  expect ranking.worthy().filter(it => it != poem) == sample().worthy().filter(it => it != poem)
  expect ranking.unworthy().filter(it => it != poem) == sample().unworthy().filter(it => it != poem)
}

test "a poem goes above the one that's named, or else last in its pile" {
  var ranking = sample()
  ranking.place("d", :worthy, "b")
  expect ranking == Ranking { order: ["a", "d", "b", "c"], worthy_count: 3 }
  ranking.place("a", :worthy, "c")
  expect ranking == Ranking { order: ["d", "b", "a", "c"], worthy_count: 3 }
}

test "drawing the line leaves the order alone" {
  var ranking = sample()
  ranking.draw_line("c")
  expect ranking == Ranking { ..sample(), worthy_count: 3 }
  ranking.draw_line(none)
  expect ranking == Ranking { ..sample(), worthy_count: 0 }
}
