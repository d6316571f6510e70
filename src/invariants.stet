// What's true of the saved rows at all times, which the claims about the result rest on. No change
// can make it false, and a release doesn't start on rows of which it's false.
part of state

pub spec fn State.is_valid(self) -> Bool {
  @has_complete_ballots() and @has_counted_results() and @has_one_poet_per_poem()
}

pub proof fn new_state_is_valid() { claim State {}.is_valid() }

// Nothing is signed until the hand-over. Apart from the poems that are out, what's signed deals
// with just those that are in.
spec fn State.has_complete_ballots(self) -> Bool {
  every id: Text, judge_id: Text {
    if @signed_adjudication(id, judge_id) is some(adjudication) {
      @is_handed_over(id)
        and @lists_each_poem_once(id, @as_counted(id, adjudication.ranking).order)
        and (every poem_id: Text {
          if @is_in(id, poem_id) { adjudication.comments.has(poem_id) }
        })
    }
  }
}

pub spec fn State.lists_each_poem_once(self, id: Str, order: [Text]) -> Bool {
  order.all_distinct(poem_id => poem_id)
    and (every poem_id: Text { order.has(poem_id) == @is_in(id, poem_id) })
}

// What was announced is still what the three signed ballots give.
spec fn State.has_counted_results(self) -> Bool {
  every id: Text {
    if @competitions.row(id) is some(competition)
        and competition.stage is :announced(announcement) {
      @signed_rankings(id, competition.panel) is some(rankings)
        and announcement.winner?.poem_id == rankings.winner()
    }
  }
}

// An envelope is for a poem that's there, and no other envelope is for that poem.
spec fn State.has_one_poet_per_poem(self) -> Bool {
  every id: Text, poet_id: Text {
    if @envelopes.row((id, poet_id)) is some(poem_id) {
      @poems.has((id, poem_id))
        and (every other_id: Text {
          if @envelopes.row((id, other_id)) == poem_id { other_id == poet_id }
        })
    }
  }
}

// When a poem goes out, each signed list is still complete, and no announced count changes.
pub proof fn stays_valid(before: State, after: State, id: Str, poem_id: Str) {
  require identical(after.competitions, before.competitions)
  require identical(after.poems, before.poems) and identical(after.ballots, before.ballots)
  require identical(after.envelopes, before.envelopes)
  require after.exits.differs_only_at(before.exits, (id, poem_id))
    and after.exits.has((id, poem_id))
  require not before.is_announced(id)
  claim if before.is_valid() { after.is_valid() }

  prove every other_id: Text, ranking: Ranking {
    other_id == id
      or identical(after.as_counted(other_id, ranking), before.as_counted(other_id, ranking))
  }

  prove every ranking: Ranking {
    if before.lists_each_poem_once(id, before.as_counted(id, ranking).order) {
      after.lists_each_poem_once(id, after.as_counted(id, ranking).order)
    }
  } by {
    loses_one(before.exits, after.exits, id, poem_id, ranking.order)
  }

  prove if before.has_complete_ballots() { after.has_complete_ballots() }
  prove if before.has_counted_results() { after.has_counted_results() }
}

// The same when one is put back, so long as each signed list has it.
pub proof fn stays_valid_when_put_back(before: State, after: State, id: Str, poem_id: Str) {
  require identical(after.competitions, before.competitions)
  require identical(after.poems, before.poems) and identical(after.ballots, before.ballots)
  require identical(after.envelopes, before.envelopes)
  require after.exits.differs_only_at(before.exits, (id, poem_id))
    and before.exits.has((id, poem_id))
    and after.is_in(id, poem_id)
  require not before.is_announced(id) and before.do_signatures_cover(id, poem_id)
  claim if before.is_valid() { after.is_valid() }

  prove every other_id: Text, ranking: Ranking {
    other_id == id
      or identical(after.as_counted(other_id, ranking), before.as_counted(other_id, ranking))
  }

  prove every ranking: Ranking {
    if before.lists_each_poem_once(id, before.as_counted(id, ranking).order)
        and ranking.order.count(other => other == poem_id) == 1 {
      after.lists_each_poem_once(id, after.as_counted(id, ranking).order)
    }
  } by {
    gains_one(before.exits, after.exits, id, poem_id, ranking.order)
  }

  prove if before.has_complete_ballots() { after.has_complete_ballots() }
  prove if before.has_counted_results() { after.has_counted_results() }
}

proof fn gains_one(was: Exits, now: Exits, id: Str, poem_id: Str, poem_ids: [Text]) {
  require every other: Text {
    was.has((id, other)) == (other == poem_id or now.has((id, other)))
  }

  claim if poem_ids.count(other => other == poem_id) <= 1
      and poem_ids.filter(other => not was.has((id, other))).all_distinct(other => other) {
    poem_ids.filter(other => not now.has((id, other))).all_distinct(other => other)
  }

  if poem_ids.size > 0 {
    gains_one(was, now, id, poem_id, poem_ids[..poem_ids.size - 1])
  }
}

proof fn loses_one(was: Exits, now: Exits, id: Str, poem_id: Str, poem_ids: [Text]) {
  require every other: Text {
    now.has((id, other)) == (other == poem_id or was.has((id, other)))
  }

  claim poem_ids.filter(other => not now.has((id, other)))
    == poem_ids.filter(other => not was.has((id, other))).filter(other => other != poem_id)

  if poem_ids.size > 0 {
    loses_one(was, now, id, poem_id, poem_ids[..poem_ids.size - 1])
  }
}

// ## The same, as tests that a start can run

fn State.all_ballots_are_complete(self) -> Bool {
  claim if result { @has_complete_ballots() }

  @ballots.all().keys().all(((id, judge_id)) => {
    adjudication = @signed_adjudication(id, judge_id) else return true
    @is_handed_over(id) and @is_complete(id, adjudication)
  })
}

fn State.is_handed_over(self, id: Str) -> Bool {
  @competitions.get(id) is some(competition) and competition.stage is not :open
}

fn State.is_complete(self, id: Str, adjudication: Adjudication) -> Bool {
  claim if result {
    @lists_each_poem_once(id, @as_counted(id, adjudication.ranking).order)
      and (every poem_id: Text {
        if @is_in(id, poem_id) { adjudication.comments.has(poem_id) }
      })
  }

  poem_ids = @ids_still_in(id)
  @as_counted(id, adjudication.ranking).lists_just(poem_ids)
    and poem_ids.all(poem_id => adjudication.comments.has(poem_id))
}

fn State.all_results_are_counted(self) -> Bool {
  claim if result { @has_counted_results() }

  @competitions.all().keys().all(id => {
    competition = @competitions.get(id) else return true
    :announced(Announcement { winner, .. }) = competition.stage else return true
    @signed_rankings(id, competition.panel) is some(rankings)
      and winner?.poem_id == rankings.winner()
  })
}

fn State.all_poems_have_one_poet(self) -> Bool {
  claim if result { @has_one_poet_per_poem() }

  @envelopes.all().keys().all(((id, poet_id)) => {
    poem_id = @envelopes.get((id, poet_id)) else return true
    @poems.has((id, poem_id)) and @is_only_poet(id, poet_id, poem_id)
  })
}

fn State.is_only_poet(self, id: Str, poet_id: Str, poem_id: Str) -> Bool {
  claim if result {
    every other_id: Text {
      if @envelopes.row((id, other_id)) == poem_id { other_id == poet_id }
    }
  }

  keys = @envelopes.all().under(id).keys()
  keys.all(key => key.1 == poet_id or @envelopes.get(key) != poem_id)
}
