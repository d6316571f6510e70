// Proofs that what someone is shown doesn't depend on another's secret. Each asks a query, changes
// a secret, and asks again. Nothing calls them. Add one for each new query that reads the State.
// secrecy.tests tries the same on the whole server, writes included.
part secrets

import calls { Seen }
import server/backend { Now, Staff, Tx, User }
import server/private_rows { Private }
import ../share/fields { Notes }
import ../share/poem { Poem }
import ../share/seats { Seat }
import ./access
import ./competitions
import ./desk
import ./entries
import ./impartiality { is_impartial }
import ./objections
import ./panel
import ./people
import ./results
import ./state { Adjudication, Ballot, Objection, Panel, State }

pub fn list_keeps_secrets(edit db: State, change: Change, user: User?, now: Now) -> ProofOnly<Bool>
    fails nothing {
  claim result by { cases change }

  is_kept(edit db, change, user?.id, state => competitions.list(user, state, now))
}

pub fn summary_keeps_secrets(
  edit db: State,
  change: Change,
  user: User?,
  now: Now,
  id: Text,
) -> ProofOnly<Bool> fails nothing {
  claim result

  is_kept(edit db, change, user?.id, state => competitions.one(user, state, now, id))
}

pub fn entry_keeps_secrets(
  edit db: State,
  change: Change,
  user: User,
  now: Now,
  id: Text,
) -> ProofOnly<Bool> fails nothing {
  claim result

  // A poet sees why their own poem was disqualified.
  if db.own_poem_id(user, id) is some(poem_id) and change.is_reason_for(id, poem_id) {
    return proof_only(true)
  }

  is_kept(edit db, change, user.id, state => entries.mine(user, state, now, id))
}

pub fn desk_keeps_secrets(edit db: State, change: Change, user: User, id: Text) -> ProofOnly<Bool>
    fails nothing {
  claim result

  is_kept(edit db, change, user.id, state => desk.overview(user, state, id))
}

pub fn reading_keeps_secrets(
  edit db: State,
  change: Change,
  user: User,
  id: Text,
  poem_id: Text,
) -> ProofOnly<Bool> fails nothing {
  claim result

  is_kept(edit db, change, user.id, state => desk.reading(user, state, id, poem_id))
}

pub fn seats_keep_secrets(edit db: State, change: Change, staff: Staff, id: Text) -> ProofOnly<Bool>
    fails nothing {
  claim result

  is_kept(edit db, change, staff.id, state => panel.places(staff, state, id))
}

pub fn preview_keeps_secrets(
  edit db: State,
  change: Change,
  staff: Staff,
  id: Text,
) -> ProofOnly<Bool> fails nothing {
  claim result by { cases change }

  // A secretary sees the rankings once all three judges have signed.
  if change.rewrites_in(id) and have_all_signed(db, id) { return proof_only(true) }

  // An objection holds up their count.
  if change.is_objection_in(id) and is_impartial(db, staff, id) { return proof_only(true) }

  is_kept(edit db, change, staff.id, state => results.preview(staff, state, id))
}

pub fn objections_keep_secrets(
  edit db: State,
  change: Change,
  staff: Staff,
  id: Text,
) -> ProofOnly<Bool> fails nothing {
  claim result by { cases change }

  // The query's own claims say that they're shown just this competition's waiting objections.
  if change is :objection(_, _, _, _) and is_impartial(db, staff, id) { return proof_only(true) }

  is_kept(edit db, change, staff.id, state => objections.waiting(staff, state, id))
}

pub fn disqualified_keep_secrets(
  edit db: State,
  change: Change,
  staff: Staff,
  id: Text,
) -> ProofOnly<Bool> fails nothing {
  claim result by { cases change }

  // They're sent how many of a poem's rulings were overturned.
  if change is :objection(_, _, _, _) and is_impartial(db, staff, id) { return proof_only(true) }

  is_kept(edit db, change, staff.id, state => objections.disqualified(staff, state, id))
}

// The winner's name is copied out at the announcement, so this holds for their envelope too.
pub fn outcome_keeps_secrets(
  edit db: State,
  change: Change,
  user: User?,
  id: Text,
) -> ProofOnly<Bool> fails nothing {
  claim result by { cases change }

  is_kept(edit db, change, user?.id, state => results.outcome(user, state, id))
}

pub fn comments_keep_secrets(
  edit db: State,
  change: Change,
  user: User,
  id: Text,
) -> ProofOnly<Bool> fails nothing {
  claim result by { cases change }

  // A poet sees the comments on their own poem.
  if db.own_poem_id(user, id) is some(poem_id) and change.is_comment_on(id, poem_id) {
    return proof_only(true)
  }

  is_kept(edit db, change, user.id, state => results.my_comments(user, state, id))
}

// Each change to an account is refused with this same reason.
pub fn account_refusal_keeps_secrets(
  edit db: State,
  change: Change,
  staff: Staff,
) -> ProofOnly<Bool> fails nothing {
  claim result

  is_kept(edit db, change, staff.id, state => people.my_refusal(staff, state))
}

// This doesn't call `signed_rankings`, or a slip there would change the rule along with the code.
fn have_all_signed(db: State, id: Str) -> Bool {
  panel = db.competitions.get(id)?.panel else return false
  has_signed(db, id, panel.senior)
    and has_signed(db, id, panel.second)
    and has_signed(db, id, panel.third)
}

fn has_signed(db: State, id: Str, holder: Text?) -> Bool {
  holder is some(judge_id) and db.ballots.get((id, judge_id))?.is_signed == true
}

// ## The writes whose refusal would be the likeliest to tell on someone else

pub fn asking_keeps_secrets(
  edit db: State,
  tx: Tx,
  change: Change,
  staff: Staff,
  id: Text,
  seat: Seat,
  judge_id: Text,
) -> ProofOnly<Bool> fails nothing {
  claim result

  is_kept(edit db, change, staff.id, state => {
    dry_run(
      state,
      tx,
      (edit trial, edit trial_tx) => panel.ask(
        staff,
        edit trial,
        edit trial_tx,
        id,
        seat,
        judge_id,
      ),
    )
  })
}

pub fn releasing_keeps_secrets(
  edit db: State,
  tx: Tx,
  change: Change,
  staff: Staff,
  id: Text,
  seen: Seen<panel.Place>,
) -> ProofOnly<Bool> fails nothing {
  claim result

  is_kept(edit db, change, staff.id, state => {
    dry_run(
      state,
      tx,
      (edit trial, edit trial_tx) => panel.release(staff, edit trial, edit trial_tx, id, seen),
    )
  })
}

pub fn entering_keeps_secrets(
  edit db: State,
  tx: Tx,
  change: Change,
  user: User,
  id: Text,
  poem: Poem,
) -> ProofOnly<Bool> fails nothing {
  claim result

  is_kept(edit db, change, user.id, state => {
    dry_run(
      state,
      tx,
      (edit trial, edit trial_tx) => entries.enter(user, edit trial, edit trial_tx, id, poem),
    )
  })
}

pub fn objecting_keeps_secrets(
  edit db: State,
  tx: Tx,
  change: Change,
  user: User,
  id: Text,
  poem_id: Text,
  reason: Notes,
) -> ProofOnly<Bool> fails nothing {
  claim result

  is_kept(edit db, change, user.id, state => {
    dry_run(
      state,
      tx,
      (edit trial, edit trial_tx) => objections.object(
        user,
        edit trial,
        edit trial_tx,
        id,
        poem_id,
        reason,
      ),
    )
  })
}

pub fn putting_back_keeps_secrets(
  edit db: State,
  tx: Tx,
  change: Change,
  staff: Staff,
  id: Text,
  seen: Seen<objections.Disqualified>,
) -> ProofOnly<Bool> fails nothing {
  claim result by { cases change }

  // They learn whether every signed list has a rank and a comment for the poem.
  is_signed_work = change.rewrites_in(id) or change.is_comment_on(id, seen.value.poem_id)
  if (is_signed_work or change is :objection(_, _, _, _)) and is_impartial(db, staff, id) {
    return proof_only(true)
  }

  is_kept(edit db, change, staff.id, state => {
    dry_run(
      state,
      tx,
      (edit trial, edit trial_tx) => objections.put_back(
        staff,
        edit trial,
        edit trial_tx,
        id,
        seen,
      ),
    )
  })
}

fn dry_run<E>(db: State, tx: Tx, write: fn(edit State, edit Tx) fails E) fails E {
  var trial = copy db, trial_tx = copy tx

  // allow(lost-edit): only whether it's refused, and why, is compared.
  write(edit trial, edit trial_tx)
}
