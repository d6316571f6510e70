// What the server saves. rules.stet has what every change to it has to obey.
part rules

import server/members
import server/saved_state
import server/store
import ../share/fields { LineLimit, Notes, Theme, Title }
import ./roles { Role }

pub type UserName = Text
  where not it.is_blank() and it.char_count() <= 100, "Enter a name of up to 100 characters."

// What the secretary asks of the poets.
pub data Terms { title: Title, theme: Theme, notes: Notes, line_limit: LineLimit, closes: Moment }

pub data Competition { terms: Terms }

pub type State {
  // By user id. Show these to others, and not email addresses.
  pub names: store.Table<Text, UserName> = store.Table(),
  pub competitions: store.Table<Text, Competition> = store.Table(),  // by id
}

pub State is store.Tables

pub const database = saved_state.Database<State>.new()

// Users sign in with an email address that they've shown is theirs. Their session is in a cookie.
pub const store_options: saved_state.Options = saved_state.Options {
  members: members.Options {
    token_transport: :cookie,
    names: :confirmed_emails,
    top_role: Role.admin.rank(),  // so that an admin who leaves can be removed by another
  },
}
