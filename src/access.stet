// Who may see and do what. Queries and mutations get their rows from these functions, and don't
// test the user themselves.
part objection_access, signed_work

import calls
import server/backend { Staff, Tx, User }
import server/members
import server/private_rows
import ../share/poem { Poem }
import ../share/seats { Seat }
import ../share/visible { is_visible }
import ../share/withdrawing { closed_warning }
import ./count { Rankings }
import ./impartiality { is_impartial }
import ./roles { Role }
import ./state {
  Adjudication, Announcement, Ballot, Competition, Exit, Fate, Objection, ObjectionKey, Poems,
  Stage, State,
}

// Competitions are public. The newest comes first.
pub fn competitions(db: State) -> List<(Text, Competition)> {
  db.competitions.all().reversed().to_list()
}

pub fn competition(db: State, id: Str) -> Competition {
  db.competitions.get(id) else fail calls.not_found("There's no such competition.")
}

pub fn check_not_announced(db: State, id: Str) {
  if db.is_announced(id) { fail calls.invalid("The result has already been announced.") }
}

// The caller decides who may read it.
fn read_poem(poems: Poems, id: Str, poem_id: Str) -> Poem {
  stored = poems.get((id, poem_id)) else panic("the caller has a poem's id")
  stored.read(private_rows.read_as(id))?.poem else panic("a poem's owner is its competition")
}

pub type Part = onlooker | poet | asked | judge | secretary

// Someone who is made a secretary after they've entered or taken a seat keeps their first part.
pub fn part_in(db: State, user: User, id: Str) -> Part {
  if db.own_poem_id(user, id) is not none { return :poet }
  if db.ballots.has((id, user.id)) { return :judge }
  if user.role >= Role.secretary.rank() { return :secretary }
  if db.competitions.get(id)?.panel.has(user.id) == true { :asked } else { :onlooker }
}

// While entries are open, a count that went up could tell someone that a friend had just entered.
pub fn entry_count(db: State, part: Part, id: Str, stage: Stage) -> Int? {
  if part is :secretary or stage is not :open { db.poems.count_under(id) } else { none }
}

// ## The secretary

fn has_part(db: State, staff: Staff, id: Str) -> Bool {
  db.has_own_poem(staff, id) or db.ballots.has((id, staff.id))
}

pub fn competition_to_run(db: State, staff: Staff, id: Str) -> Competition {
  if has_part(db, staff, id) {
    fail calls.forbidden(
      "You're taking part in this competition, so another secretary has to run it."
    )
  }

  competition(db, id)
}

pub fn competition_to_change(db: State, staff: Staff, tx: Tx, id: Str) -> Competition {
  // The rules go by `tx`, and their proofs aren't told that it has the same caller.
  if staff.id != tx.user_id { panic("a change is made for whoever calls it") }
  saved = competition_to_run(db, staff, id)
  check_not_announced(db, id)
  saved
}

// ## People's accounts

// Returns why a secretary or an admin can't change anyone's account now, or none if they can.
pub fn account_refusal(db: State, staff: Staff) -> Text? {
  claim (result is not none) == is_taking_part(db, staff)

  has_stake =
    db.competitions.all().keys().any(id => not db.is_announced(id) and has_part(db, staff, id))
  if not has_stake { return none }
  "You can't change anyone's account while you have a poem or a seat in a competition that hasn't been announced."
}

// Get this before anything else is checked, so that the refusal is the same whoever is aimed at.
pub fn account_permission(db: State, staff: Staff) -> members.Permission {
  claim fails == is_taking_part(db, staff)

  if account_refusal(db, staff) is some(reason) { fail calls.forbidden(reason) }
  members.as_staff(staff)
}

// Whether they have a poem in, or have taken a seat in, a competition that isn't yet announced.
pub spec fn is_taking_part(db: State, staff: Staff) -> Bool {
  any id: Text {
    db.competitions.row(id)?.stage is some(:open | :judging) and not is_impartial(db, staff, id)
  }
}

// ## Poets

// Returns why the user can't enter or revise a poem now, or none if they can.
pub fn entry_refusal(db: State, user: User, now: Moment, id: Str) -> Text? {
  if not competition(db, id).takes_entries(now) { return "Entries have closed." }
  match part_in(db, user, id) {
    :onlooker | :asked | :poet => none
    :judge => "You're judging this competition, so you can't enter it."
    :secretary => "A secretary can't enter."
  }
}

// Returns why a poet couldn't enter again if they withdrew now, or none if they could.
pub fn withdrawal_warning(db: State, user: User, now: Moment, id: Str) -> Text? {
  if not competition(db, id).takes_entries(now) { return closed_warning }
  if user.role < Role.secretary.rank() { return none }
  "You're now a secretary, so you can't enter again."
}

pub fn check_may_enter(db: State, user: User, now: Moment, id: Str) {
  if entry_refusal(db, user, now, id) is some(reason) { fail calls.forbidden(reason) }
}

pub fn own_poem(db: State, user: User, id: Str) -> Poem? {
  claim if result is not none { db.own_poem_id(user, id) is not none }

  read_poem(db.poems, id, try db.own_poem_id(user, id))
}

// Returns how the user's poem went out, or none if it hasn't.
pub fn own_exit(db: State, user: User, id: Str) -> Exit? {
  db.exits.get((id, try db.own_poem_id(user, id)))
}

// Returns why the user's poem was disqualified, or none if it wasn't.
pub fn own_exit_reason(db: State, user: User, id: Str) -> Text? {
  claim if result is some(reason) {
    db.own_poem_id(user, id) is some(poem_id)
      and db.exit_reasons.row((id, poem_id))?.read(private_rows.read_as(poem_id)) == reason
  }

  poem_id = try db.own_poem_id(user, id)
  stored = try db.exit_reasons.get((id, poem_id))
  stored.read(private_rows.read_as(poem_id)) else panic("a reason's owner is its poem")
}

// Returns the user's poem and its id.
pub fn poem_to_change(db: State, user: User, now: Moment, id: Str) -> (Text, Poem) {
  check_may_enter(db, user, now, id)
  own_entry(db, user, id)
}

// The same for a withdrawal, which doesn't stop at the closing time.
pub fn poem_to_withdraw(db: State, user: User, id: Str) -> (Text, Poem) {
  check_not_announced(db, id)
  own_entry(db, user, id)
}

fn own_entry(db: State, user: User, id: Str) -> (Text, Poem) {
  poem_id =
    db.own_poem_id(user, id) else fail calls.not_found("You have no poem in this competition.")
  (poem_id, own_poem(db, user, id) else panic("an envelope has its poem"))
}

// ## Judges

pub type Progress = asked | seated | signed

// This is all that a secretary sees of a judge's work.
pub fn progress(db: State, id: Str, judge_id: Str) -> Progress {
  ballot = db.ballots.get((id, judge_id)) else return :asked
  if ballot.is_signed { :signed } else { :seated }
}

pub fn check_was_asked(db: State, user: User, id: Str) {
  if not competition(db, id).panel.has(user.id) { fail not_a_judge() }
}

fn not_a_judge() -> calls.CallError {
  calls.forbidden("You aren't one of this competition's judges.")
}

// Returns why someone who was asked to judge can't take their seat, or none if they can.
pub fn seat_refusal(db: State, user: User, id: Str) -> Text? {
  match part_in(db, user, id) {
    :onlooker | :asked | :judge => none
    :poet => "You have a poem in this competition, so you can't judge it. Nobody else is told that."
    :secretary => "A secretary can't judge."
  }
}

// A judge has nothing to see or do until the poems are handed over.
fn own_ballot(db: State, user: User, id: Str) -> Ballot {
  stage = competition(db, id).stage
  ballot = db.ballots.get((id, user.id)) else fail not_a_judge()
  if stage is :open {
    fail calls.forbidden("The poems haven't been handed over yet.")
  }

  ballot
}

pub fn poem_to_judge(db: State, user: User, id: Str, poem_id: Str) -> Poem {
  claim if succeeds {
    db.ballots.has((id, user.id)) and db.competitions.get(id)?.stage != :open
  }

  _ = own_ballot(db, user, id)
  if not db.poems.has((id, poem_id)) { fail calls.not_found("There's no such poem.") }
  read_poem(db.poems, id, poem_id)
}

// A judge can still read a poem that's out, but can do nothing else with it.
pub fn check_still_in(db: State, user: User, id: Str, poem_id: Str) {
  _ = poem_to_judge(db, user, id, poem_id)
  if db.exits.has((id, poem_id)) { fail calls.invalid("That poem is out of the competition.") }
}

// What a judge's list shows of a poem.
pub data Heading { id: Text, pen_name: Text, title: Text, exit: Exit? }

pub fn headings_to_judge(db: State, user: User, id: Str) -> List<Heading> {
  claim if succeeds {
    db.ballots.has((id, user.id)) and db.competitions.get(id)?.stage != :open
  }

  _ = own_ballot(db, user, id)
  db.poem_ids(id).map(poem_id => {
    Poem { pen_name, title, .. } = read_poem(db.poems, id, poem_id)
    Heading { id: poem_id, pen_name, title, exit: db.exits.get((id, poem_id)) }
  })
}

pub fn own_adjudication(db: State, user: User, id: Str) -> Adjudication {
  claim if succeeds { db.ballots.get((id, user.id))?.adjudication.owner == user.id }

  own_ballot(db, user, id).adjudication.read(private_rows.read_as(user.id))
    else panic("an adjudication's owner is its judge")
}

pub fn adjudication_to_write(db: State, user: User, id: Str) -> Adjudication {
  check_not_announced(db, id)
  if own_ballot(db, user, id).is_signed {
    fail calls.forbidden("You've signed. Take back your signature to change anything.")
  }

  own_adjudication(db, user, id)
}
