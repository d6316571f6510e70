// What staff and admins do to other people's accounts. Each can change those of a lower rank, and
// admins can also demote or disable each other. Nobody can change their own, so an admin is always
// left. Staff who are competing or judging can't change any.
//
// Nothing here sets a password or an address, since whoever can do that can sign in as anyone, and
// read what's private to them. People choose their own passwords, by a link that's mailed to them.
import calls
import fields
import server/backend { After, Staff, Tx }
import server/members
import server/password_reset
import ../share/visible { check_visible }
import ./access
import ./account
import ./account { UserName }
import ./account_mail
import ./roles
import ./roles { Role }
import ./state { database, has_joined, State }

// If the role went to whoever joined first, a stranger could take over a new server. If no admin
// can sign in, a new ADMIN_EMAIL adds another, who can then disable the old ones.
pub fn add_first_admin() {
  members.add_admin_from_env_with(
    "ADMIN_EMAIL",
    "ADMIN_PASSWORD",
    database,
    Role.admin.rank(),
    (draft, admin) => { draft.state.names.insert(admin.id, "Admin") },
  )
}

pub data Person {
  key id: Text,
  name: Text,
  email: Text,
  role: Role,
  is_invited: Bool,
  is_disabled: Bool,
  may_change: Bool,
}

pub Person is fields.Fields

export query list(staff: Staff) -> List<Person> {
  may_change_any = access.account_refusal(database.state(), staff) is none
  database.members().list().items.map(member => Person {
    id: member.id,
    name: account.name_of(database.state(), member.id),
    email: member.name,
    role: roles.with_rank(member.role),
    is_invited: member.invited,
    is_disabled: member.disabled,
    may_change: may_change_any
      and (member.role < staff.role
        or (member.role == staff.role
          and staff.role >= Role.admin.rank()
          and member.id != staff.id)),
  })
}

// Returns why the caller can't change any account now, or none if they can.
export query my_refusal(staff: Staff, db: State) -> Text? { access.account_refusal(db, staff) }

// Adds a member, and mails them a link. Until they've used it, inviting them again sends a new one.
// Checking the mail settings needs a port, which a transaction can't use. So this returns `After`,
// and Invitation's `save` is the transaction.
export mutation invite(_: Staff, name: UserName, email: Text, role: Role) -> After<Invitation, ()> {
  check_visible(name, "Enter a name.", field: "name")
  account_mail.check_can_send()
  After(Invitation { name, email, role })
}

data Invitation { name: UserName, email: Text, role: Role }

Invitation is backend.Change {
  fn save(self, staff: Staff, edit db: State, edit tx: Tx) {
    claim if access.is_taking_part(old db, staff) { fails }

    permission = access.account_permission(db, staff)
    if @role is not :member { roles.check_at_least(staff.role, :admin) }
    member = password_reset.invite(edit tx, @email, permission, database)
    members.set_role(edit tx, member.id, @role.rank(), permission, database)
    if has_joined(tx, member.id) { panic("`invite` refuses someone who has joined") }
    db.names.put(member.id, @name)
  }
}

// Removes someone who hasn't accepted, which ends their link and frees their address.
export mutation withdraw(staff: Staff, edit db: State, edit tx: Tx, id: Text) {
  claim if access.is_taking_part(old db, staff) { fails }

  permission = access.account_permission(db, staff)
  if access.competitions(db).any(((_, competition)) => competition.panel.has(id)) {
    fail calls.invalid("They've been asked to judge. Release them from that seat first.")
  }

  members.withdraw_invitation(edit tx, id, permission, database)
  if has_joined(tx, id) { panic("their account has just been removed") }
  db.names.remove(id)
}

export mutation set_role(staff: Staff, edit db: State, edit tx: Tx, id: Text, role: Role) {
  claim if access.is_taking_part(old db, staff) { fails }

  permission = access.account_permission(db, staff)
  roles.check_at_least(staff.role, :admin)
  members.set_role(edit tx, id, role.rank(), permission, database)
}

// For someone who has left. They're signed out and can't sign in, and their rows stay.
export mutation set_disabled(
  staff: Staff,
  edit db: State,
  edit tx: Tx,
  id: Text,
  is_disabled: Bool,
) {
  claim if access.is_taking_part(old db, staff) { fails }

  permission = access.account_permission(db, staff)
  if is_disabled {
    members.disable(edit tx, id, permission, database)
  } else {
    members.enable(edit tx, id, permission, database)
  }
}
