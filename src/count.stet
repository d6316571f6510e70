// The count, which turns the three judges' rankings into a winner or a withheld chair.
import ../share/ranking { Ranking }

const marks_needed = 2

pub data Rankings { senior: Ranking, second: Ranking, third: Ranking }

pub fn Rankings.total(self, poem: Str) -> Int {
  @senior.rank_of(poem) + @second.rank_of(poem) + @third.rank_of(poem)
}

// Whether most of the judges have the poem above their line.
pub fn Rankings.is_worthy(self, poem: Str) -> Bool {
  marks = [@senior.finds_worthy(poem), @second.finds_worthy(poem), @third.finds_worthy(poem)]
  marks.count(is_marked => is_marked) >= marks_needed
}

// Returns the poem that wins the chair, or none if it's withheld.
pub fn Rankings.winner(self) -> Text? {
  // The chair is withheld exactly when no poem has two marks.
  claim (result is none) == (every poem in @senior.order { not @has_two_marks(poem) })

  // The winner has two marks, and beats every other poem that has.
  claim if result is some(best) {
    @senior.order.has(best)
      and @has_two_marks(best)
      and (every poem in @senior.order {
        if poem != best and @has_two_marks(poem) { @beats(best, poem) }
      })
  }

  // The harm to a poet would be to lose to a poem that every judge thought was worse.
  claim if result is some(best) {
    every poem in @senior.order { not @all_prefer(poem, best) }
  }

  var leader: Text? = none
  for at, poem in @senior.order {
    invariant match leader {
      some(best) => @senior.rank_of(best) <= at
        and @has_two_marks(best)
        and (every other in @senior.order[..at] {
          if other != best and @has_two_marks(other) { @beats(best, other) }
        })
      none => every other in @senior.order[..at] { not @has_two_marks(other) }
    }

    if not @is_worthy(poem) { continue }

    // A poem that only equals the leader is lower in the senior judge's list, so it stays behind.
    if leader is some(best) and @total(best) <= @total(poem) { continue }
    leader = poem
  }

  leader
}

// Every poem, by its total and then by the senior judge's order, whether or not it's worthy.
pub fn Rankings.standings(self) -> List<Text> {
  claim is_permutation(result, @senior.order)
  claim every lower in 0..result.size {
    every higher in 0..lower { @total(result[higher]) <= @total(result[lower]) }
  }

  claim if @senior.order.all_distinct(poem => poem) {
    every lower in 0..result.size {
      every higher in 0..lower { @beats(result[higher], result[lower]) }
    }
  }

  @senior.order.sorted_by(poem => @total(poem))  // The sort is stable.
}

pub spec fn Rankings.have_same_poems(self) -> Bool {
  every poem in @senior.order { @second.order.has(poem) and @third.order.has(poem) }
}

// ## The brief's words, which the claims use in place of the code's

spec fn Rankings.has_two_marks(self, poem: Str) -> Bool {
  (senior, second, third) =
    (@senior.finds_worthy(poem), @second.finds_worthy(poem), @third.finds_worthy(poem))
  (senior and second) or (senior and third) or (second and third)
}

spec fn Rankings.beats(self, poem: Str, other: Str) -> Bool {
  senior_lead = @senior.rank_of(other) - @senior.rank_of(poem)
  second_lead = @second.rank_of(other) - @second.rank_of(poem)
  third_lead = @third.rank_of(other) - @third.rank_of(poem)
  lead = senior_lead + second_lead + third_lead
  lead > 0 or (lead == 0 and senior_lead > 0)
}

spec fn Rankings.all_prefer(self, poem: Str, other: Str) -> Bool {
  @senior.rank_of(poem) < @senior.rank_of(other)
    and @second.rank_of(poem) < @second.rank_of(other)
    and @third.rank_of(poem) < @third.rank_of(other)
}
