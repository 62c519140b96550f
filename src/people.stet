// The firm's sweeps and office staff.

import json { Json }
import sql { Row }
import server/members
import ./access { Role, accounts }

// The library keeps the account. This row, which has the same id, is what the book's statements
// read, so a change to one has to change the other in the same transaction.
pub data Person is Json, Row { id: Text, name: Text, email: Text, role: Role, is_active: Bool }

// Each address is added only once, so a restart doesn't reset the owner's password.
pub fn add_owner_from_settings() {
  rank = Int(Role.owner)
  members.add_admin_from_env_with("OWNER_EMAIL", "OWNER_PASSWORD", accounts, rank, (tx, member) => {
    tx.insert(access.own_person(member.id), Person {
      id: member.id,
      name: "Owner",
      email: member.name,
      role: :owner,
      is_active: true,
    })
  })
}
