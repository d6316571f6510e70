// A judge's list of poems, with the line that says how far down it they're worthy of the chair.

// `order` has the poems' ids, with the best first. The first `worthy_count` are above the line.
pub data Ranking { order: List<Text> = [], worthy_count: Size = 0 } where worthy_count <= order.size

// The best poem's rank is 1. One that isn't listed comes after all that are.
pub fn Ranking.rank_of(self, poem: Str) -> Int {
  claim if @order.has(poem) {
    1 <= result <= @order.size and @order[result - 1] == poem
  } else {
    result == @order.size + 1
  }

  (@order.find(poem) else @order.size) + 1
}

pub fn Ranking.finds_worthy(self, poem: Str) -> Bool {
  claim result == (any i in 0..@worthy_count { @order[i] == poem })

  @rank_of(poem) <= @worthy_count
}
