// Every query that reads the saved data, as one function, for the proofs in secrecy.stet. Add a
// case for each new query. people.list is left out, since it reads only the accounts and names.
part of secrecy

pub type Query =
  | me(User?)
  | my_name(User)
  | competitions(User?, Now)
  | summary(User?, Now, id: Text)
  | entry(User, Now, id: Text)
  | desk(User, id: Text)
  | reading(User, id: Text, poem_id: Text)
  | seats(Staff, id: Text)
  | preview(Staff, id: Text)
  | outcome(User?, id: Text)
  | comments(User, id: Text)

fn Query.is_from(self, person_id: Str) -> Bool {
  match self {
    :me(user) | :competitions(user, _) | :summary(user, _, _) | :outcome(user, _) =>
      user?.id == person_id
    :my_name(user)
      | :entry(user, _, _)
      | :desk(user, _)
      | :reading(user, _, _)
      | :comments(user, _) => user.id == person_id
    :seats(staff, _) | :preview(staff, _) => staff.id == person_id
  }
}

type Answer =
  | me(account.Me?)
  | my_name(account.UserName)
  | competitions(List<Summary>)
  | summary(Summary)
  | entry(entries.Entry)
  | desk(desk.Desk)
  | reading(desk.Reading)
  | seats(List<panel.Place>)
  | preview(List<results.Standing>?)
  | outcome(results.Outcome?)
  | comments(List<results.Letter>)

fn answer(query: Query, db: State) -> Answer {
  match query {
    :me(user) => :me(account.me(user, db))
    :my_name(user) => :my_name(account.my_name(user, db))
    :competitions(user, now) => :competitions(competitions.list(user, db, now))
    :summary(user, now, id) => :summary(competitions.one(user, db, now, id))
    :entry(user, now, id) => :entry(entries.mine(user, db, now, id))
    :desk(user, id) => :desk(desk.overview(user, db, id))
    :reading(user, id, poem_id) => :reading(desk.reading(user, db, id, poem_id))
    :seats(staff, id) => :seats(panel.places(staff, db, id))
    :preview(staff, id) => :preview(results.preview(staff, db, id))
    :outcome(user, id) => :outcome(results.outcome(user, db, id))
    :comments(user, id) => :comments(results.my_comments(user, db, id))
  }
}

// A refusal could give a secret away too, so that's compared as well.
type Reply<T, E> = sent(T) | refused(E)

fn reply<T, E>(call: fn() -> T fails E) -> Reply<T, E> {
  :sent(call() catch refusal { return :refused(refusal) })
}
