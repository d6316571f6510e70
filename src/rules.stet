// The rules that run after every change, whichever mutation, job or sign-up made it. If one is
// broken, nothing is saved. state.tests breaks each of them on purpose.
part of state

pub State is saved_state.Stored {
  keeps_members = true
  keeps_jobs = true
  staff_role = Role.secretary.rank()  // The lowest rank for an export that takes `Staff`.

  fn rules(before: State, after: State, edit tx: saved_state.Tx) {
    // A new table won't compile until it's listed here.
    State { names, competitions: _, poems: _, envelopes: _ } = after
    is_secretary = tx.role >= Role.secretary.rank()

    only_own_name = names.all_changes(before.names, (member_id, _, _) => member_id == tx.user_id)
    tx.guard_rule("only a secretary can set someone else's name", only_own_name or is_secretary)

    tx.guard_rule(
      "only an impartial secretary runs a competition",
      is_run_by_secretary(before, after, tx),
    )
    tx.guard_rule("the task doesn't change under a poem", keeps_the_task(before, after))
    tx.guard_rule("only its poet changes a poem", is_own_poem(before, after, tx))
    tx.guard_rule("an envelope stays with its poem", envelopes_match_poems(before, after, tx))
    tx.guard_rule("poems don't change once entries close", is_in_time(before, after, tx))
    tx.guard_rule("a poem is within the line limit", is_within_limit(before, after))
  }
}

// ## Competitions

fn is_run_by_secretary(before: State, after: State, tx: saved_state.Tx) -> Bool {
  after.competitions.all_changes(before.competitions, (id, was, _) => {
    tx.role >= Role.secretary.rank() and (was is none or not before.envelopes.has((id, tx.user_id)))
  })
}

fn keeps_the_task(before: State, after: State) -> Bool {
  after.competitions.all_changes(before.competitions, (id, was, now) => {
    earlier = was else return true
    after.poems.count_under(id) == 0
      or (now is some(later) and later.terms.sets_same_task(earlier.terms))
  })
}

// ## Poems

fn is_own_poem(before: State, after: State, tx: saved_state.Tx) -> Bool {
  after.poems.all_changes(before.poems, ((id, poem_id), was, now) => {
    (was is none or before.envelopes.get((id, tx.user_id)) == poem_id)
      and (now is none) == (after.envelopes.get((id, tx.user_id)) != poem_id)
  })
}

// An envelope is sealed with a new poem and goes when that does, so nobody can claim another's poem
// or have two.
fn envelopes_match_poems(before: State, after: State, tx: saved_state.Tx) -> Bool {
  after.envelopes.all_changes(before.envelopes, ((id, poet_id), was, now) => {
    poet_id == tx.user_id and match (was, now) {
      (none, some(poem_id)) =>
        not before.poems.has((id, poem_id)) and after.poems.has((id, poem_id))
      (some(poem_id), none) => not after.poems.has((id, poem_id))
      else => false
    }
  })
}

fn is_in_time(before: State, after: State, tx: saved_state.Tx) -> Bool {
  after.poems.all_changes(before.poems, ((id, _), _, _) => {
    before.competitions.get(id) is some(competition) and tx.now < competition.terms.closes
  })
}

fn is_within_limit(before: State, after: State) -> Bool {
  after.poems.all_changes(before.poems, ((id, _), _, now) => {
    stored = now else return true
    poem = stored.read(private_rows.read_as(id))?.poem else return false
    after.competitions.get(id) is some(competition)
      and count_lines(poem.verse) <= competition.terms.line_limit
  })
}
