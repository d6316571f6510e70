// A judge's list of poems, with the line that says how far down it they're worthy of the chair.

// `order` has the poems' ids, with the best first. The first `worthy_count` are above the line.
pub data Ranking { order: List<Text> = [], worthy_count: Size = 0 } where worthy_count <= order.size

// The best poem's rank is 1. One that isn't listed comes after all that are.
pub fn Ranking.rank_of(self, poem: Str) -> Int {
  claim if @order.has(poem) {
    1 <= result <= @order.size and @order[result - 1] == poem
  } else {
    result == @order.size + 1
  }

  (@order.find(poem) else @order.size) + 1
}

pub fn Ranking.finds_worthy(self, poem: Str) -> Bool {
  claim result == (any i in 0..@worthy_count { @order[i] == poem })

  @rank_of(poem) <= @worthy_count
}

// Whether the list has each of these poems once, and no others.
pub fn Ranking.lists_just(self, poems: [Text]) -> Bool {
  claim if result and poems.all_distinct(poem => poem) {
    @order.all_distinct(poem => poem) and (every poem: Text { @order.has(poem) == poems.has(poem) })
  }

  // A list that's no longer than `poems`, and has them all, has no room for a repeat or a stranger.
  if @order.size != poems.size or not poems.all(poem => @order.has(poem)) { return false }
  proof if poems.all_distinct(poem => poem) { pigeonhole(poems, poem => poem, @order) }
  true
}

// A poem is `unplaced` until the judge has put it in their list.
pub type Pile = worthy | unworthy | unplaced

pub fn Ranking.worthy(self) -> List<Text> { @order[..@worthy_count] }
pub fn Ranking.unworthy(self) -> List<Text> { @order[@worthy_count..] }

// The other poems keep their order and their side of the line.
pub fn Ranking.without(self, poems: [Text]) -> Ranking {
  claim result.worthy() == @worthy().filter(poem => not poems.has(poem))
  claim result.unworthy() == @unworthy().filter(poem => not poems.has(poem))

  above = @worthy().filter(poem => not poems.has(poem))
  Ranking {
    worthy_count: above.size,
    order: above + @unworthy().filter(poem => not poems.has(poem)),
  }
}

// Puts a poem just above the poem `before`, or last in the pile if that isn't there. No other poem
// crosses the line or passes another.
pub fn Ranking.place(edit self, poem: Str, pile: Pile, before: Text?) {
  claim @has_placed(old self, poem, pile, before)
  claim @finds_worthy(poem) == (pile is :worthy) and @order.has(poem) == (pile is not :unplaced)
  claim every other in @order { other == poem or (old @order).has(other) }

  var above = @worthy().filter(other => other != poem)
  var below = @unworthy().filter(other => other != poem)
  match pile {
    :worthy => insert_before(edit above, poem, before)
    :unworthy => insert_before(edit below, poem, before)
    :unplaced => {}
  }

  self = Ranking { worthy_count: above.size, order: above + below }
}

fn insert_before(edit poems: List<Text>, poem: Str, before: Text?) {
  claim other_than(poems, poem) == other_than(old poems, poem)

  poems.insert(poems.find_where(other => other == before) else poems.size, poem)
}

// Makes `last_worthy` the last poem above the line. With none, no poem is worthy.
pub fn Ranking.draw_line(edit self, last_worthy: Text?) {
  claim @has_drawn_line(old self, last_worthy)

  @worthy_count = if @order.find_where(poem => poem == last_worthy) is some(at) {
    at + 1
  } else {
    0
  }
}

// ## What each move has to do, for the claims here and in desk.stet

// The poem is listed just once, where it was put, or else not at all. The others keep their order
// and their side of the line.
pub spec fn Ranking.has_placed(self, was: Ranking, poem: Str, pile: Pile, before: Text?) -> Bool {
  @worthy().count(it => it == poem) == (if pile is :worthy { 1 } else { 0 })
    and @unworthy().count(it => it == poem) == (if pile is :unworthy { 1 } else { 0 })
    and (pile is not :worthy or is_just_above(@worthy(), poem, before))
    and (pile is not :unworthy or is_just_above(@unworthy(), poem, before))
    and other_than(@worthy(), poem) == other_than(was.worthy(), poem)
    and other_than(@unworthy(), poem) == other_than(was.unworthy(), poem)
}

// No poem has moved, and one is worthy exactly when it's ranked at least as high as `last_worthy`.
pub spec fn Ranking.has_drawn_line(self, was: Ranking, last_worthy: Text?) -> Bool {
  @order == was.order
    and (every poem in @order {
      @finds_worthy(poem)
        == (last_worthy is some(last) and @order.has(last) and @rank_of(poem) <= @rank_of(last))
    })
}

spec fn other_than(poems: [Text], poem: Str) -> [Text] { poems.filter(other => other != poem) }

// Whether `before` comes straight after `poem`. If no other poem is `before`, `poem` has to be
// last.
spec fn is_just_above(poems: [Text], poem: Str, before: Text?) -> Bool {
  if before is some(next) and next != poem and poems.has(next) {
    any at in 1..poems.size { poems[at - 1] == poem and poems[at] == next }
  } else {
    poems.last() == poem
  }
}
