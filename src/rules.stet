// The rules that run after every change, whichever mutation, job or sign-up made it. If one is
// broken, nothing is saved. `stet prove` shows that no change can break one, and state.tests breaks
// each of them on purpose.
part of state

pub State is saved_state.Stored {
  keeps_members = true
  keeps_jobs = true
  staff_role = Role.secretary.rank()  // The lowest rank for an export that takes `Staff`.

  fn rules(before: State, after: State, edit tx: saved_state.Tx) {
    // A new table won't compile until it's listed here.
    State {
      names,
      competitions: _,
      poems: _,
      ballots: _,
      exits: _,
      exit_reasons: _,
      objections: _,
      judge_names: _,
      envelopes: _,
    } = after

    is_secretary = tx.role >= Role.secretary.rank()

    only_own_name = names.all_changes(before.names, (member_id, _, _) => member_id == tx.user_id)
    names_kept =
      tx.keeps_rule("only a secretary can set someone else's name", only_own_name or is_secretary)
    proved require names_kept

    own_name = tx.keeps_rule(
      "once someone has joined, only they change their name",
      is_own_name(before, after, tx),
    )
    proved require own_name

    impartial = tx.keeps_rule(
      "only an impartial secretary runs a competition",
      is_run_by_secretary(before, after, tx),
    )
    proved require impartial

    forward = tx.keeps_rule("a competition only moves forward", moves_forward(before, after))
    proved require forward

    same_task = tx.keeps_rule("the task doesn't change under a poem", keeps_the_task(before, after))
    proved require same_task

    own_poem = tx.keeps_rule("only its poet changes a poem", is_own_poem(before, after, tx))
    proved require own_poem

    sealed =
      tx.keeps_rule("an envelope stays with its poem", envelopes_match_poems(before, after, tx))
    proved require sealed

    in_time = tx.keeps_rule("poems don't change once entries close", is_in_time(before, after, tx))
    proved require in_time

    in_limit = tx.keeps_rule("a poem is within the line limit", is_within_limit(before, after))
    proved require in_limit

    apart =
      tx.keeps_rule("no judge has a poem in their competition", judges_are_not_poets(before, after))
    proved require apart

    own_ballot =
      tx.keeps_rule("only its judge writes on a ballot", is_own_ballot(before, after, tx))
    proved require own_ballot

    seated =
      tx.keeps_rule("a judge's ballot goes with their seat", ballots_match_seats(before, after))
    proved require seated

    binding = tx.keeps_rule("what's signed doesn't change", keeps_what_is_signed(before, after))
    proved require binding

    complete =
      tx.keeps_rule("a signed ballot covers every poem", is_complete_if_signed(before, after))
    proved require complete

    alone =
      tx.keeps_rule("a judge's work isn't edited in passing", edits_ballots_alone(before, after))
    proved require alone

    unseen = tx.keeps_rule(
      "a list that's changed has no poem that's out",
      moves_nothing_unseen(before, after),
    )
    proved require unseen

    objected = tx.keeps_rule(
      "a judge objects, and an impartial secretary rules once",
      objections_take_their_course(before, after, tx),
    )
    proved require objected

    lapsed = tx.keeps_rule(
      "no objection waits once its poem, its judge or the judging has gone",
      leaves_no_objection_behind(before, after),
    )
    proved require lapsed

    out_for_cause = tx.keeps_rule(
      "a poem goes out only by its poet or on an objection",
      goes_out_for_cause(before, after, tx),
    )
    proved require out_for_cause

    back_for_cause = tx.keeps_rule(
      "only an impartial secretary puts a poem back, and only a disqualified one",
      comes_back_by_ruling(before, after, tx),
    )
    proved require back_for_cause

    explained =
      tx.keeps_rule("a disqualification keeps its reason", keeps_exit_reasons(before, after))
    proved require explained

    counted = tx.keeps_rule("the announcement follows the count", follows_the_count(before, after))
    proved require counted

    settled = tx.keeps_rule(
      "no ballot changes after the announcement",
      keeps_announced_ballots(before, after),
    )
    proved require settled

    recorded = tx.keeps_rule("a result keeps its judges' names", keeps_judge_names(before, after))
    proved require recorded

    // Every change keeps what invariants.stet says of the rows. Only the tests skip the proof.
    if not tx.skips_proof {
      proved require if before.is_valid() { after.is_valid() }
    }
  }

  fn invariants(before: State, after: State, edit checks: saved_state.Checks) {
    // A start has an empty `before`. Other changes are proved to keep these, so they skip the walk.
    is_running = before.competitions.size() > 0
    complete = is_running or after.all_ballots_are_complete()
    checks.guard_rule("a signed ballot lists each poem once", complete)
    counted = is_running or after.all_results_are_counted()
    checks.guard_rule("a saved result follows the count", counted)
    apart = is_running or after.all_poems_have_one_poet()
    checks.guard_rule("a poem has one poet", apart)

    // The guards are named again, since the prover doesn't learn them from `have_passed`.
    proved require if before.is_valid()
        and checks.have_passed()
        and complete
        and counted
        and apart {
      after.is_valid()
    }
  }
}

// ## Names

// A secretary names someone as they invite them, and removes the name with the invitation.
fn is_own_name(before: State, after: State, tx: saved_state.Tx) -> Bool {
  after.names.all_changes(before.names, (member_id, _, _) => {
    member_id == tx.user_id or not has_joined(tx, member_id)
  })
}

pub fn has_joined(tx: saved_state.Tx, member_id: Str) -> Bool {
  tx.members.get(member_id) is some(member) and not member.invited
}

// ## Competitions

fn is_run_by_secretary(before: State, after: State, tx: saved_state.Tx) -> Bool {
  after.competitions.all_changes(before.competitions, (id, was, _) => {
    takes_part = before.envelopes.has((id, tx.user_id)) or before.ballots.has((id, tx.user_id))
    tx.role >= Role.secretary.rank() and (was is none or not takes_part)
  })
}

fn moves_forward(before: State, after: State) -> Bool {
  after.competitions.all_changes(
    before.competitions,
    (_, was, now) => match (was?.stage, now?.stage) {
      (none | some(:open), some(:open)) | (some(:open), none) => true
      (some(:open) | some(:judging), some(:judging)) => true
      (some(:judging), some(:announced(_))) => true
      else => false
    },
  )
}

fn keeps_the_task(before: State, after: State) -> Bool {
  after.competitions.all_changes(before.competitions, (id, was, now) => {
    earlier = was else return true
    after.poems.count_under(id) == 0
      or (now is some(later) and later.terms.sets_same_task(earlier.terms))
  })
}

// ## Poems

fn is_own_poem(before: State, after: State, tx: saved_state.Tx) -> Bool {
  after.poems.all_changes(before.poems, ((id, poem_id), was, now) => {
    (was is none or before.envelopes.get((id, tx.user_id)) == poem_id)
      and (now is none) == (after.envelopes.get((id, tx.user_id)) != poem_id)
  })
}

// An envelope is sealed with a new poem and goes when that does, so nobody can claim another's poem
// or have two.
fn envelopes_match_poems(before: State, after: State, tx: saved_state.Tx) -> Bool {
  after.envelopes.all_changes(before.envelopes, ((id, poet_id), was, now) => {
    poet_id == tx.user_id and match (was, now) {
      (none, some(poem_id)) =>
        not before.poems.has((id, poem_id)) and after.poems.has((id, poem_id))
      (some(poem_id), none) => not after.poems.has((id, poem_id))
      else => false
    }
  })
}

// A poem can still be deleted after the closing time, until the hand-over.
fn is_in_time(before: State, after: State, tx: saved_state.Tx) -> Bool {
  after.poems.all_changes(before.poems, ((id, _), _, now) => {
    before.competitions.get(id) is some(competition)
      and competition.stage is :open
      and (now is none or tx.now < competition.terms.closes)
  })
}

fn is_within_limit(before: State, after: State) -> Bool {
  after.poems.all_changes(before.poems, ((id, _), _, now) => {
    stored = now else return true
    poem = stored.read(private_rows.read_as(id))?.poem else return false
    after.competitions.get(id) is some(competition)
      and count_lines(poem.verse) <= competition.terms.line_limit
  })
}

// ## Judges

fn judges_are_not_poets(before: State, after: State) -> Bool {
  after.envelopes.all_changes(
    before.envelopes,
    (key, was, _) => was is not none or not after.ballots.has(key),
  )
    and after.ballots.all_changes(
      before.ballots,
      (key, was, _) => was is not none or not after.envelopes.has(key),
    )
}

fn is_own_ballot(before: State, after: State, tx: saved_state.Tx) -> Bool {
  after.ballots.all_changes(before.ballots, ((_, judge_id), _, now) => {
    ballot = now else return true
    judge_id == tx.user_id and ballot.adjudication.owner == judge_id
  })
}

// Only someone who has been asked gets a ballot. It's removed just when their seat is given up,
// which it can't be once they've signed.
fn ballots_match_seats(before: State, after: State) -> Bool {
  ballots_have_seats = after.ballots.all_changes(before.ballots, ((id, judge_id), was, now) => {
    has_seat = after.competitions.get(id) is some(competition) and competition.panel.has(judge_id)
    match (was, now) {
      (none, _) => has_seat
      (some(ballot), none) => not ballot.is_signed and not has_seat
      else => true
    }
  })

  ballots_have_seats and after.competitions.all_changes(before.competitions, (id, was, now) => {
    earlier = was?.panel else return true
    later = now?.panel else Panel {}
    may_pass_seat(after, id, earlier.senior, later.senior)
      and may_pass_seat(after, id, earlier.second, later.second)
      and may_pass_seat(after, id, earlier.third, later.third)
  })
}

fn may_pass_seat(after: State, id: Str, from: Text?, to: Text?) -> Bool {
  judge_id = from else return true
  from == to or not after.ballots.has((id, judge_id))
}

fn keeps_what_is_signed(before: State, after: State) -> Bool {
  after.ballots.all_changes(before.ballots, (_, was, now) => {
    ballot = was else return true
    not ballot.is_signed or now == Ballot { ..ballot, is_signed: false }
  })
}

// No poem is entered after that, and none is put back unless it's covered, so it stays complete.
fn is_complete_if_signed(before: State, after: State) -> Bool {
  covers_returns = after.exits.all_changes(before.exits, ((id, poem_id), _, now) => {
    now is not none or after.do_signatures_cover(id, poem_id)
  })

  covers_returns and after.ballots.all_changes(before.ballots, ((id, _), _, now) => {
    ballot = now else return true
    if not ballot.is_signed { return true }
    before.competitions.get(id)?.stage == :judging
      and ballot.adjudication.read(private_rows.read_as(ballot.adjudication.owner))
        is some(adjudication)
      and after.is_ready_to_sign(id, adjudication)
  })
}

// The claims in desk.stet say which part each of its calls edits. This keeps a call that's about a
// name, a competition, a poem or an objection from editing any.
fn edits_ballots_alone(before: State, after: State) -> Bool {
  after.ballots.all_changes(before.ballots, (_, was, now) => was is none or now is none)
    or (after.names.all_changes(before.names, (_, _, _) => false)
      and after.competitions.all_changes(before.competitions, (_, _, _) => false)
      and after.poems.all_changes(before.poems, (_, _, _) => false)
      and after.exits.all_changes(before.exits, (_, _, _) => false)
      and after.objections.all_changes(before.objections, (_, _, _) => false))
}

// A judge isn't shown a poem that's out, so they can't have chosen its rank or its mark in a new
// list.
fn moves_nothing_unseen(before: State, after: State) -> Bool {
  after.ballots.all_changes(before.ballots, ((id, _), was, now) => {
    ranking = ranking_on(now) else return true
    ranking_on(was) == ranking or ranking.order.all(poem_id => not after.exits.has((id, poem_id)))
  })
}

fn ranking_on(ballot: Ballot?) -> Ranking? {
  stored = try ballot?.adjudication
  stored.read(private_rows.read_as(stored.owner))?.ranking
}

// ## Objections

fn objections_take_their_course(before: State, after: State, tx: saved_state.Tx) -> Bool {
  after.objections.all_changes(before.objections, ((id, poem_id, judge_id), was, now) => {
    objection = now else return false
    is_live = after.is_in(id, poem_id) and after.ballots.has((id, judge_id))
    earlier = was
      else return objection.fate is :waiting
        and judge_id == tx.user_id
        and objection.reason.owner == judge_id
        and is_live
        and is_being_judged(before, after, id)

    if objection.reason != earlier.reason { return false }
    match (earlier.fate, objection.fate) {
      (:waiting, :dismissed) => may_rule(before, after, tx, id)
      (:waiting, :lapsed) => not is_live and not before.is_announced(id)
      (:waiting, :upheld) =>
        may_rule(before, after, tx, id) and after.exits.get((id, poem_id)) == :disqualified
      (:upheld, :overturned) =>
        may_rule(before, after, tx, id) and is_put_back(before, after, (id, poem_id))
      else => false
    }
  })
}

fn may_rule(before: State, after: State, tx: saved_state.Tx, id: Str) -> Bool {
  tx.role >= Role.secretary.rank()
    and not before.envelopes.has((id, tx.user_id))
    and not before.ballots.has((id, tx.user_id))
    and is_being_judged(before, after, id)
}

fn leaves_no_objection_behind(before: State, after: State) -> Bool {
  after.exits.all_changes(before.exits, ((id, poem_id), _, now) => {
    now is none or after.waiting_objections(id).all(key => key.1 != poem_id)
  })
    and after.ballots.all_changes(before.ballots, ((id, judge_id), _, now) => {
      now is not none or after.waiting_objections(id).all(key => key.2 != judge_id)
    })
    and after.competitions.all_changes(before.competitions, (id, _, _) => {
      not after.is_announced(id) or not after.has_waiting_objection(id)
    })
}

// ## Poems that go out, and come back

fn goes_out_for_cause(before: State, after: State, tx: saved_state.Tx) -> Bool {
  after.exits.all_changes(before.exits, ((id, poem_id), was, now) => {
    exit = now else return true  // The next rule is about those that come back.
    is_being_judged(before, after, id) and match (was, exit) {
      (none, :withdrawn) => before.envelopes.get((id, tx.user_id)) == poem_id
      (none, :disqualified) => may_rule(before, after, tx, id)
        and before.waiting_objections(id).any(key => {
          key.1 == poem_id and after.objections.get(key)?.fate == :upheld
        })
      else => false
    }
  })
}

fn comes_back_by_ruling(before: State, after: State, tx: saved_state.Tx) -> Bool {
  after.exits.all_changes(before.exits, ((id, poem_id), was, now) => {
    now is not none
      or (was == :disqualified
        and may_rule(before, after, tx, id)
        and after.objections_to(id, poem_id, :upheld).is_empty())
  })
}

fn is_put_back(before: State, after: State, key: Key) -> Bool {
  before.exits.get(key) == :disqualified and not after.exits.has(key)
}

// The reason is saved with the disqualification, is never edited, and is removed just when the poem
// is put back.
fn keeps_exit_reasons(before: State, after: State) -> Bool {
  are_saved = after.exits.all_changes(before.exits, (key, _, now) => {
    match now {
      some(:disqualified) => after.exit_reasons.has(key)
      some(:withdrawn) => true
      none => not after.exit_reasons.has(key)
    }
  })

  are_saved and after.exit_reasons.all_changes(before.exit_reasons, (key, was, now) => {
    if now is none { return is_put_back(before, after, key) }
    was is none
      and now?.owner == key.1
      and not before.exits.has(key)
      and after.exits.get(key) == :disqualified
  })
}

fn is_being_judged(before: State, after: State, id: Str) -> Bool {
  before.competitions.get(id)?.stage == :judging and after.competitions.get(id)?.stage == :judging
}

// ## The result

fn follows_the_count(before: State, after: State) -> Bool {
  after.competitions.all_changes(before.competitions, (id, _, now) => {
    competition = now else return true
    :announced(Announcement { winner, .. }) = competition.stage else return true
    rankings = before.signed_rankings(id, competition.panel) else return false
    winner?.poem_id == rankings.winner()
      and (if winner is some(named) {
        before.name_behind(id, named.poem_id) == named.name
          and not after.exits.has((id, named.poem_id))
      } else {
        true
      })
  })
}

fn keeps_announced_ballots(before: State, after: State) -> Bool {
  after.ballots.all_changes(before.ballots, ((id, _), _, _) => not after.is_announced(id))
}

// An announcement saves the names that the judges have then, and those are never edited or removed.
fn keeps_judge_names(before: State, after: State) -> Bool {
  are_saved = after.competitions.all_changes(before.competitions, (id, _, _) => {
    not after.is_announced(id) or after.judge_names.get(id) == before.present_judge_names(id)
  })

  are_saved and after.judge_names.all_changes(before.judge_names, (id, was, now) => {
    was is none and after.is_announced(id) and now == before.present_judge_names(id)
  })
}
