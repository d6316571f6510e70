// What the replies in results.stet have to say, in terms of the saved rows. Only claims use these.
part of results

// ## The table

spec fn signed_rankings(db: State, id: Str) -> Rankings? {
  db.signed_rankings(id, try db.competitions.row(id)?.panel)
}

// Whether the table has one row for each poem that's still in, in the order of the standings, which
// says what the three judges signed.
spec fn is_signed_count(db: State, id: Str, rows: [Standing]) -> Bool {
  rankings = signed_rankings(db, id) else return false
  poem_ids = rankings.standings()
  db.lists_each_poem_once(id, poem_ids)
    and rows.size == poem_ids.size
    and can_be_checked(rows)
    and (every at in 0..rows.size {
      rows[at].pen_name == db.saved_poem(id, poem_ids[at])?.pen_name
        and is_row_of(rankings, poem_ids[at], rows[at])
    })
}

spec fn is_row_of(rankings: Rankings, poem_id: Str, row: Standing) -> Bool {
  is_mark_of(rankings.senior, poem_id, row.senior)
    and is_mark_of(rankings.second, poem_id, row.second)
    and is_mark_of(rankings.third, poem_id, row.third)
    and row.total == row.senior.rank + row.second.rank + row.third.rank
    and (row.verdict is not :not_worthy) == has_two_marks(row)
    and (row.verdict is :chaired) == (rankings.winner() == poem_id)
}

spec fn is_mark_of(ranking: Ranking, poem_id: Str, mark: Mark) -> Bool {
  1 <= mark.rank <= ranking.order.size
    and ranking.order[mark.rank - 1] == poem_id
    and mark.is_worthy == (mark.rank <= ranking.worthy_count)
}

// The harm would be a table that contradicts its own verdict. So this uses only what's printed, as
// a poet would: the rows go by total and then by the senior judge's rank, and the first that has
// two marks wins the chair.
spec fn can_be_checked(rows: [Standing]) -> Bool {
  (every lower in 0..rows.size {
    every higher in 0..lower { is_ahead(rows[higher], rows[lower]) }
  })
    and (every at in 0..rows.size {
      (rows[at].verdict is :chaired)
        == (has_two_marks(rows[at]) and (every higher in 0..at { not has_two_marks(rows[higher]) }))
    })
}

spec fn is_ahead(row: Standing, other: Standing) -> Bool {
  row.total < other.total or (row.total == other.total and row.senior.rank < other.senior.rank)
}

spec fn has_two_marks(row: Standing) -> Bool {
  (senior, second, third) = (row.senior.is_worthy, row.second.is_worthy, row.third.is_worthy)
  (senior and second) or (senior and third) or (second and third)
}

// Whether the name and the poem are the saved winner's, whose row is the one that wins the chair.
spec fn is_as_announced(db: State, id: Str, shown: Outcome) -> Bool {
  some(:announced(announcement)) = db.competitions.row(id)?.stage else return false
  rankings = signed_rankings(db, id) else return false
  poem_ids = rankings.standings()
  shown.at == announcement.at
    and (every at in 0..shown.standings.size {
      (shown.standings[at].verdict is :chaired) == (announcement.winner?.poem_id == poem_ids[at])
    })
    and match announcement.winner {
      some(winner) => shown.chaired is some(chaired)
        and chaired.name == winner.name
        and chaired.poem == db.saved_poem(id, winner.poem_id)
        and poem_ids.has(winner.poem_id)
      none => shown.chaired is none
    }
}

spec fn count_of_exit(db: State, id: Str, exit: Exit) -> Int {
  db.poem_ids(id).count(poem_id => db.exits.row((id, poem_id)) == exit)
}

// ## The judges' words

// Whether each is the general remarks that its judge signed, and so isn't a comment to a poet.
spec fn are_remarks(db: State, id: Str, letters: [Letter]) -> Bool {
  panel = db.competitions.row(id)?.panel else return false
  every letter in letters {
    panel.get(letter.seat) is some(judge_id)
      and letter.judge == db.judge_names.row(id)?.get(letter.seat)
      and letter.text == db.signed_adjudication(id, judge_id)?.remarks
  }
}

// Whether these are the three judges' signed comments on this poem, each over its writer's name.
spec fn are_comments_on(db: State, id: Str, poem_id: Str, letters: [Letter]) -> Bool {
  panel = db.competitions.row(id)?.panel else return false
  letters.size == 3
    and is_comment(db, id, poem_id, :senior, panel.senior, letters[0])
    and is_comment(db, id, poem_id, :second, panel.second, letters[1])
    and is_comment(db, id, poem_id, :third, panel.third, letters[2])
}

spec fn is_comment(
  db: State,
  id: Str,
  poem_id: Str,
  seat: Seat,
  holder: Text?,
  letter: Letter,
) -> Bool {
  judge_id = holder else return false
  adjudication = db.signed_adjudication(id, judge_id) else return false
  letter.seat == seat
    and letter.judge == db.judge_names.row(id)?.get(seat)
    and adjudication.comments.get(poem_id) is some(comment)
    and letter.text == comment
}
