// Signing in, and a user's own account.
import calls
import server/backend { Password, Session, User }
import ../share/job_titles { Role }
import ./access
import ./client
import ./roles
import ./state { database, State }

pub type UserName = client.Name

pub fn name_of(db: State, user_id: Str) -> Text { db.names.get(user_id) else "" }

// Who is signed in, and what the page should offer them.
pub data Me {
  id: Text,
  name: Text,
  role: Role,
  may_keep_clients: Bool,
  may_contact_owners: Bool,
  may_run_workshop: Bool,
}

export query me(user: User, db: State) -> Me {
  Me {
    id: user.id,
    name: name_of(db, user.id),
    role: roles.with_rank(user.role),
    may_keep_clients: access.may(user, :keep_clients),
    may_contact_owners: access.may(user, :contact_owners),
    may_run_workshop: access.may(user, :run_workshop),
  }
}

pub data Manager { key id: Text, name: Text, has_joined: Bool }

// The account managers whom a client can be given to.
export query managers(_: User) -> List<Manager> {
  eligible = database.members().list().items.filter(member => roles.can_be_given_clients(member))
  eligible.map(member => Manager {
    id: member.id,
    name: name_of(database.state(), member.id),
    has_joined: not member.invited,
  })
}

// The page never calls this. It tells a stranger who does that people join by invitation, which is
// in people.stet.
export mutation join(name: UserName, email: Text, password: Password, code: Text?) by anyone {
  _ = (name, email, password, code)
  fail calls.forbidden("You need an invitation to join.")
}

export mutation sign_in(edit session: Session, email: Text, password: Password) by anyone {
  safe to repeat

  backend.sign_in(edit session, email, password, database)
}

export mutation change_password(
  edit session: Session,
  user: User,
  old_password: Password,
  new_password: Password,
) {
  backend.change_password(edit session, user, old_password, new_password, database, (_, _) => {})
}
