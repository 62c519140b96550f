// The firm's sweeps and office staff.

import backoff
import error
import json { Json }
import sql { Row }
import server/db { Page, Tx }
import server/http { Created, Staff }
import server/members
import server/owned
import server/password_reset
import server/row
import server/row_ids { Id }
import server/verbs { Verbs }
import ./access { People, Role, accounts }
import ./fields { Email, Name }
import ./queries

pub fn add_routes(edit router: http.Router<Text>) {
  router.read("GET /people", list_people)
  queries.add_ranked_change(edit router, "POST /people", add_person)
  queries.add_ranked_change(edit router, "PATCH /people/:id", set_active)
}

// The library keeps the account. This row, which has the same id, is what the book's statements
// read, so a change to one has to change the other in the same transaction.
pub data Person is Json, Row {
  id: Id<People>,
  name: Text,
  email: Text,
  role: Role,
  is_active: Bool,
}

// Each address is added only once, so a restart doesn't reset the owner's password, and it's safe
// to try again if the database goes away just as the server starts.
pub fn add_owner_from_settings() {
  backoff.retry(add_owner, e => error.is_unavailable(e.status, e.cause), max_attempts: 10)
}

fn add_owner() {
  rank = Int(Role.owner)
  members.add_admin_from_env_with("OWNER_EMAIL", "OWNER_PASSWORD", accounts, rank, (tx, member) => {
    tx.insert(access.own_person(member.id), Person {
      id: Id<People>(member.id),
      name: "Owner",
      email: member.name,
      role: :owner,
      is_active: true,
    })
  })
}

fn list_people(staff: Staff<Text>, paging: owned.Wanted<100>) -> Page<Person> {
  db.page<Person>(access.people(staff), "name, id", paging.page())
}

// That includes those who are shut out. A plan breaks ties by this order.
pub fn sweeps(staff: Staff<Text>, edit tx: Tx) -> List<Person> {
  tx.all<Person>("select * from {access.people(staff)} where role = 'sweep' order by name, id")
}

data NewPerson is Json { name: Name, email: Email, role: Role }

// They're mailed a code with which to choose a password, so the office never knows it. Until then,
// adding them again sends a new code.
fn add_person(staff: Staff<Text>, edit tx: Tx, new: NewPerson) -> Created<Person> {
  permission = access.permission_to_add(staff, new.role)
  member = password_reset.invite(edit tx, new.email, permission, accounts)
  members.set_role(edit tx, member.id, Int(new.role), permission, accounts)
  Created(row.required(tx.execute_one<Person>("""
    insert into {access.people(staff)} (id, name, email, role, is_active)
    values ({member.id}, {new.name}, {member.name}, {new.role}, true)
    on conflict (id) do update set name = excluded.name, role = excluded.role
    returning *
    """)))
}

data Activity is Json { is_active: Bool }

// For the end of a season, and the start of the next. The library refuses unless the caller
// outranks them.
fn set_active(staff: Staff<Text>, edit tx: Tx, id: Str, wanted: Activity) -> Person {
  person = error.found(
    tx.execute_one<Person>(
      "update {access.people(staff)} set is_active = {wanted.is_active} where id = {id} returning *"
    )
  )

  if wanted.is_active {
    members.enable(edit tx, id, members.as_staff(staff), accounts)
  } else {
    members.disable(edit tx, id, members.as_staff(staff), accounts)
  }

  person
}
