// What supervisors and admins do to other people's accounts. Each can change those of a lower rank,
// and admins can also demote or disable each other. Nobody can change their own, so an admin is
// always left.
//
// Nothing here sets a password or an address, since whoever can do that can sign in as anyone, and
// read what's private to them. People choose their own passwords, by a link that's mailed to them.
import server/backend { After, Tx }
import server/members
import server/password_reset
import ../share/action_id { ActionId }
import ./account
import ./account { UserName }
import ./account_mail
import ./roles
import ./roles { Role, Supervisor }
import ./state { database, State }

// A new server has nobody to invite the first admin, so its settings name them. If no admin can
// sign in, a new ADMIN_EMAIL adds another, who can then disable the old ones.
pub fn add_first_admin() {
  members.add_admin_from_env_with(
    "ADMIN_EMAIL",
    "ADMIN_PASSWORD",
    database,
    Role.admin.rank(),
    (draft, admin) => { draft.state.names.insert(admin.id, admin_name(draft.state)) },
  )
}

// Nobody can be asked for another name as the server starts, so one that's in use gets a number.
fn admin_name(db: State) -> UserName {
  var name = "Admin", number = 1
  while account.is_in_use(db, name) {
    number += 1
    name = "Admin {number}"
  }

  name
}

pub data Person {
  key id: Text,
  name: Text,
  email: Text,
  role: Role,
  is_invited: Bool,
  is_disabled: Bool,
  may_change: Bool,
}

export query list(caller: Supervisor) -> List<Person> {
  database.members().list().items.map(member => Person {
    id: member.id,
    name: account.name_of(database.state(), member.id),
    email: member.name,
    role: roles.with_rank(member.role),
    is_invited: member.invited,
    is_disabled: member.disabled,
    may_change: member.role < caller.role
      or (member.role == caller.role
        and caller.role >= Role.admin.rank()
        and member.id != caller.id),
  })
}

// Adds a member, and mails them a link. Until they've used it, inviting them again sends a new one.
// Checking the mail settings needs a port, which a transaction can't use. So this returns `After`,
// and Invitation's `save` is the transaction.
export mutation invite(
  _: Supervisor,
  name: UserName,
  email: Text,
  role: Role,
  _action_id: ActionId = "",
) -> After<Invitation, ()> {
  account_mail.check_can_send()
  After(Invitation { name, email, role })
}

data Invitation { name: UserName, email: Text, role: Role }

Invitation is backend.Change {
  fn save(self, caller: Supervisor, edit db: State, edit tx: Tx) {
    if @role is not :staff { roles.check_is_admin(caller.role) }
    member = password_reset.invite(edit tx, @email, members.as_staff(caller), database)
    members.set_role(edit tx, member.id, @role.rank(), members.as_staff(caller), database)
    account.give_name(edit db, member.id, @name)
  }
}

// Removes someone who hasn't accepted, which ends their link and frees their address.
export mutation withdraw(caller: Supervisor, edit db: State, edit tx: Tx, id: Text) {
  members.withdraw_invitation(edit tx, id, members.as_staff(caller), database)
  db.names.remove(id)
}

export mutation set_role(
  caller: Supervisor,
  edit _db: State,
  edit tx: Tx,
  id: Text,
  role: Role,
  _action_id: ActionId = "",
) {
  roles.check_is_admin(caller.role)
  members.set_role(edit tx, id, role.rank(), members.as_staff(caller), database)
}

// For someone who has left. They're signed out and can't sign in, and their rows stay.
export mutation set_disabled(
  caller: Supervisor,
  edit _db: State,
  edit tx: Tx,
  id: Text,
  is_disabled: Bool,
  _action_id: ActionId = "",
) {
  if is_disabled {
    members.disable(edit tx, id, members.as_staff(caller), database)
  } else {
    members.enable(edit tx, id, members.as_staff(caller), database)
  }
}
