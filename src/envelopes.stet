// The sealed envelopes, which are all that ties a poet to a poem. Their table is private to this
// module, so the functions here are the only ways in. `Private` rows wouldn't do, since any code
// can read such a row's owner and key, and here those are the secret.
part of state

// Only the server's sign-in can make a User, so a query can't ask this about anyone but its caller.
pub fn State.own_poem_id(self, user: User, competition_id: Str) -> Text? {
  // The claims about a poet's comments call this too, so only this one would notice a slip here.
  claim result == @envelopes.row((competition_id, user.id))

  @envelopes.get((competition_id, user.id))
}

// The same for a secretary, who may have entered before they were made one.
pub fn State.has_own_poem(self, staff: Staff, competition_id: Str) -> Bool {
  claim result == (@envelopes.row((competition_id, staff.id)) is not none)

  @envelopes.has((competition_id, staff.id))
}

pub fn State.seal_envelope(edit self, user: User, competition_id: Str, poem_id: Str) {
  @envelopes.put((competition_id, user.id), poem_id)
}

pub fn State.return_envelope(edit self, user: User, competition_id: Str) {
  @envelopes.remove((competition_id, user.id))
}

// Saves the result, and opens the winner's envelope to name them. This is the only time that one is
// opened, and a rule checks that it's the right one.
pub fn State.announce(edit self, tx: saved_state.Tx, competition_id: Str, winning_poem: Text?) {
  var competition = @competitions.get(competition_id) else panic("the caller has found it")
  winner = winning_poem.map(poem_id => {
    name = @name_behind(competition_id, poem_id) else panic("a poem has an envelope")
    Winner { poem_id, name }
  })

  competition.stage = :announced(Announcement { at: tx.now, winner })
  @competitions.put(competition_id, competition)
  @record_judge_names(competition_id)
}

fn State.name_behind(self, competition_id: Str, poem_id: Str) -> UserName? {
  // The rule calls this too, so only this claim would notice if it named the wrong poet.
  claim if result is some(name) {
    any poet_id: Text {
      @envelopes.row((competition_id, poet_id)) == poem_id and @names.row(poet_id) == name
    }
  }

  keys = @envelopes.all().under(competition_id).keys()
  (_, poet_id) = try keys.first_where(key => @envelopes.get((competition_id, key.1)) == poem_id)
  @names.get(poet_id)
}

// The poets' ids go straight into the queue of mail, and aren't given to the caller.
pub fn State.tell_poets(self, edit tx: saved_state.Tx, competition_id: Str) {
  for ((_, poet_id), poem_id) in @envelopes.all().under(competition_id).to_list() {
    if @exits.has((competition_id, poem_id)) { continue }
    notices.queue(edit tx, :announced, competition_id, poet_id)
  }
}

pub fn State.tell_poet_of(
  self,
  edit tx: saved_state.Tx,
  kind: notices.Kind,
  competition_id: Str,
  poem_id: Str,
) {
  for ((_, poet_id), sealed_id) in @envelopes.all().under(competition_id).to_list() {
    if sealed_id == poem_id { notices.queue(edit tx, kind, competition_id, poet_id) }
  }
}

// This is here so that its caller doesn't learn which secretaries have entered.
pub fn State.tell_secretaries(self, edit tx: saved_state.Tx, competition_id: Str) {
  secretaries = tx.members.list().items.filter(member => member.role >= Role.secretary.rank())
  for secretary in secretaries {
    key = (competition_id, secretary.id)
    if @envelopes.has(key) or @ballots.has(key) { continue }
    notices.queue(edit tx, :objection_made, competition_id, secretary.id)
  }
}
