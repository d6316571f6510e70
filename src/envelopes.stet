// The sealed envelopes, which are all that ties a poet to a poem. Their table is private to this
// module, so the functions here are the only ways in. `Private` rows wouldn't do, since any code
// can read such a row's owner and key, and here those are the secret.
part of state

// Only the server's sign-in can make a User, so a query can't ask this about anyone but its caller.
pub fn State.own_poem_id(self, user: User, competition_id: Str) -> Text? {
  @envelopes.get((competition_id, user.id))
}

pub fn State.seal_envelope(edit self, user: User, competition_id: Str, poem_id: Str) {
  @envelopes.put((competition_id, user.id), poem_id)
}

pub fn State.return_envelope(edit self, user: User, competition_id: Str) {
  @envelopes.remove((competition_id, user.id))
}
