// The poems that have gone out since the hand-over. Such a poem keeps its row, its envelope and its
// place in each saved list, so that nothing a judge signed is edited. It's passed over when a list
// is read, and so is where it was if it's put back, unless a move of that judge's has dropped it.
part of state

pub type Exit = disqualified | withdrawn
pub type Exits = store.Table<Key, Exit>

pub fn State.is_in(self, id: Str, poem_id: Str) -> Bool {
  // The rules and the claims call this too, so only this claim would notice a slip here.
  claim result == (@poems.row((id, poem_id)) is not none and @exits.row((id, poem_id)) is none)

  @poems.has((id, poem_id)) and not @exits.has((id, poem_id))
}

pub fn State.ids_still_in(self, id: Str) -> List<Text> {
  claim result.all_distinct(poem_id => poem_id)
  claim every poem_id: Text { result.has(poem_id) == @is_in(id, poem_id) }

  still_in(@exits, id, @poem_ids(id))
}

pub fn State.disqualified_ids(self, id: Str) -> List<Text> {
  claim every poem_id: Text {
    result.has(poem_id) == (@exits.row((id, poem_id)) == :disqualified)
  }

  out = @exits.all().under(id).keys().map(key => key.1)
  out.filter(poem_id => @exits.get((id, poem_id)) == :disqualified)
}

// A judge's list, as they see it and as it's counted.
pub fn State.as_counted(self, id: Str, ranking: Ranking) -> Ranking {
  // The rules call this too, so only these claims would notice a slip here.
  claim result.order == ranking.order.filter(poem_id => not @exits.has((id, poem_id)))
  claim result.worthy() == ranking.worthy().filter(poem_id => not @exits.has((id, poem_id)))

  Ranking {
    order: still_in(@exits, id, ranking.order),
    worthy_count: still_in(@exits, id, ranking.worthy()).size,
  }
}

// The harm to another poet would be to lose their place in a list, or a mark, or to see a rival
// gain one.
pub proof fn moves_no_poem_across_the_line(db: State, id: Str, ranking: Ranking, poem_id: Str) {
  require db.is_in(id, poem_id)
  claim db.as_counted(id, ranking).order.has(poem_id) == ranking.order.has(poem_id)
  claim db.as_counted(id, ranking).finds_worthy(poem_id) == ranking.finds_worthy(poem_id)
}

fn still_in(exits: Exits, id: Str, poem_ids: [Text]) -> List<Text> {
  poem_ids.filter(poem_id => not exits.has((id, poem_id)))
}

// Whether the judge has ranked each poem that's still in just once, and commented on it.
pub fn State.is_ready_to_sign(self, id: Str, adjudication: Adjudication) -> Bool {
  counted = Adjudication { ..adjudication, ranking: @as_counted(id, adjudication.ranking) }
  counted.covers(@ids_still_in(id))
}

pub fn State.exit_count(self, id: Str, exit: Exit) -> Int {
  count_exits(@exits, id, @poem_ids(id), exit)
}

fn count_exits(exits: Exits, id: Str, poem_ids: [Text], exit: Exit) -> Int {
  poem_ids.count(poem_id => exits.get((id, poem_id)) == exit)
}

// The judges are mailed, since they may want to move their lines.
pub fn State.put_out(edit self, edit tx: saved_state.Tx, id: Str, poem_id: Str, exit: Exit) {
  @exits.insert((id, poem_id), exit)
  @lapse_objections_to(id, poem_id)
  @tell_judges(edit tx, :list_changed, id)
}

pub fn State.tell_judges(self, edit tx: saved_state.Tx, kind: notices.Kind, id: Str) {
  for (_, judge_id) in @ballots.all().under(id).keys() {
    notices.queue(edit tx, kind, id, judge_id)
  }
}

// Whether each judge who has signed has ranked the poem and commented on it. One who signed while
// it was out needn't have. This looks inside private rows, so main.stet limits who may call it.
pub fn State.do_signatures_cover(self, id: Str, poem_id: Str) -> Bool {
  // The rules call this too, so only this claim would notice a slip here.
  claim result == (every judge_id: Text {
    if @signed_adjudication(id, judge_id) is some(signed) {
      signed.ranking.order.count(other => other == poem_id) == 1 and signed.has_comment(poem_id)
    }
  })

  @ballots.all().under(id).keys().all(((_, judge_id)) => {
    signed = @signed_adjudication(id, judge_id) else return true
    signed.ranking.order.count(other => other == poem_id) == 1 and signed.has_comment(poem_id)
  })
}

pub fn State.put_back(edit self, id: Str, poem_id: Str) {
  @exits.remove((id, poem_id))
  @exit_reasons.remove((id, poem_id))
  @overturn_ruling_on(id, poem_id)
}
