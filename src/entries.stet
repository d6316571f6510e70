// A poet's own entry.
import calls { Edit, Seen }
import codec
import sha256
import server/backend { Now, Tx, User }
import server/private_rows { Private }
import ../share/poem { Poem, count_lines, has_hidden_character, name_as_read }
import ../share/visible { check_visible }
import ../share/withdrawing { needs_warning }
import ./access
import ./account
import ./roles { Role }
import ./state { Manuscript, State }

pub type Exit = state.Exit

// `refusal` says why the poet can't enter or change a poem now, if they can't.
pub data Entry {
  poem: Poem?,
  refusal: Text?,
  withdrawal_warning: Text?,
  exit: Exit?,
  exit_reason: Text?,
}

export query mine(user: User, db: State, now: Now, id: Text) -> Entry {
  claim if succeeds { result.poem == entered_poem(db, user, id) }

  Entry {
    poem: access.own_poem(db, user, id),
    refusal: access.entry_refusal(db, user, now, id),
    withdrawal_warning: access.withdrawal_warning(db, user, now, id),
    exit: access.own_exit(db, user, id),
    exit_reason: access.own_exit_reason(db, user, id),
  }
}

export mutation enter(user: User, edit db: State, edit tx: Tx, id: Text, poem: Poem) {
  claim if succeeds { entered_poem(db, user, id) == poem }

  access.check_may_enter(db, user, tx.now, id)
  if db.own_poem_id(user, id) is not none {
    fail calls.invalid("You've already entered a poem. You can revise it or withdraw it.")
  }

  poem_id = new_poem_id(edit tx)
  check_poem(db, user, id, poem_id, poem)
  db.poems.insert((id, poem_id), Private(id, Manuscript { poem }))
  db.seal_envelope(user, id, poem_id)
}

export mutation revise(
  user: User,
  edit db: State,
  edit tx: Tx,
  id: Text,
  change: Edit<Poem>,
) -> Poem {
  claim if succeeds { entered_poem(db, user, id) == result }

  (poem_id, saved) = access.poem_to_change(db, user, tx.now, id)
  poem = change.over(saved)
  check_poem(db, user, id, poem_id, poem)
  db.poems.put((id, poem_id), Private(id, Manuscript { poem }))
  poem
}

// Deletes a poem before the hand-over. `is_warned` says that its poet was told that they can't
// enter again. share/withdrawing.stet sets out the three periods for a withdrawal.
export mutation withdraw(
  user: User,
  edit db: State,
  now: Now,
  id: Text,
  seen: Seen<Poem>,
  is_warned: Bool = false,
) {
  claim succeeds
    == ((old db).competitions.row(id) is some(competition)
      and competition.stage is :open
      and entered_poem(old db, user, id) == seen.value
      and (is_warned or (now < competition.terms.closes and user.role < Role.secretary.rank())))

  // The harm would be to give up a poem in order to enter another, and then be turned away. The
  // rules keep a poet from having a ballot.
  claim if succeeds and not is_warned {
    db.competitions.row(id) is some(competition)
      and competition.stage is :open
      and now < competition.terms.closes
      and (db.ballots.has((id, user.id)) or access.entry_refusal(db, user, now, id) is none)
  }

  claim if succeeds { entered_poem(db, user, id) is none }

  (poem_id, saved) = access.poem_to_withdraw(db, user, id)
  if access.competition(db, id).stage is not :open {
    fail calls.forbidden(
      "The judges now have your poem, so it can't be deleted. You can still withdraw it for good."
    )
  }

  seen.check_unchanged(saved)
  if not is_warned and access.withdrawal_warning(db, user, now, id) is some(warning) {
    fail calls.forbidden(warning).with_code(needs_warning)
  }

  db.poems.remove((id, poem_id))
  db.return_envelope(user, id)
}

// Puts a poem out after the hand-over. This is a call of its own, so that a poet who was told that
// they could enter again never does it by mistake.
export mutation withdraw_late(user: User, edit db: State, edit tx: Tx, id: Text, seen: Seen<Poem>) {
  spec own_id = (old db).own_poem_id(user, id)
  claim succeeds
    == ((old db).competitions.row(id)?.stage == :judging
      and own_id is some(poem_id)
      and (old db).is_in(id, poem_id)
      and entered_poem(old db, user, id) == seen.value)
  claim if succeeds and own_id is some(poem_id) { db.exits.row((id, poem_id)) == :withdrawn }

  (poem_id, saved) = access.poem_to_withdraw(db, user, id)
  if access.competition(db, id).stage is :open {
    fail calls.forbidden("The poems haven't been handed over yet.")
  }

  if db.exits.has((id, poem_id)) { fail calls.invalid("Your poem is already out.") }
  seen.check_unchanged(saved)
  db.put_out(edit tx, id, poem_id, :withdrawn)
  proof state.stays_valid(old db, db, id, poem_id)
}

// An ordinary id begins with the time, from which a judge could tell when a poem was entered.
fn new_poem_id(edit tx: Tx) -> Text { codec.hex(sha256.sha256(tx.new_id())[..16]) }

fn check_poem(db: State, user: User, id: Str, poem_id: Str, poem: Poem) {
  check_visible(poem.pen_name, "Enter a pen name.", field: "pen_name")
  check_visible(poem.title, "Enter a title.", field: "title")
  check_visible(poem.verse, "Enter a poem.", field: "verse")
  if has_hidden_character(poem.pen_name) {
    fail calls.invalid("That pen name has a hidden character. Type it afresh.", field: "pen_name")
  }

  pen_name = name_as_read(poem.pen_name)
  if pen_name == name_as_read(account.name_of(db, user.id)) {
    fail calls.invalid("That's your own name, which the judges mustn't see.", field: "pen_name")
  }

  if db.poems.find(it => it.pen_name, pen_name) is some(((_, other_id), _))
      and other_id != poem_id {
    fail calls.invalid("That pen name has been used. Choose a new one.", field: "pen_name")
  }

  (lines, limit) = (count_lines(poem.verse), access.competition(db, id).terms.line_limit)
  if lines > limit {
    fail calls.invalid("Your poem has {lines} lines, and the limit is {limit}.", field: "verse")
  }
}

// The poem that the user's envelope is for.
spec fn entered_poem(db: State, user: User, id: Str) -> Poem? {
  db.saved_poem(id, try db.own_poem_id(user, id))
}
