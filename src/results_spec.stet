// What the replies in results.stet have to say, in terms of the saved rows. Only claims use these.
part of results

// Whether these are the three judges' signed comments on this poem, each over its writer's name.
spec fn are_comments_on(db: State, id: Str, poem_id: Str, letters: [Letter]) -> Bool {
  panel = db.competitions.row(id)?.panel else return false
  letters.size == 3
    and is_comment(db, id, poem_id, :senior, panel.senior, letters[0])
    and is_comment(db, id, poem_id, :second, panel.second, letters[1])
    and is_comment(db, id, poem_id, :third, panel.third, letters[2])
}

spec fn is_comment(
  db: State,
  id: Str,
  poem_id: Str,
  seat: Seat,
  holder: Text?,
  letter: Letter,
) -> Bool {
  judge_id = holder else return false
  adjudication = db.signed_adjudication(id, judge_id) else return false
  letter.seat == seat
    and letter.judge == (db.names.row(judge_id) else "")
    and adjudication.comments.get(poem_id) is some(comment)
    and letter.text == comment
}
