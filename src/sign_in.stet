// Sessions and passwords.

import json { Json }
import server/account { Password }
import server/http { Anyone, NoLimit, Request, Response }
import server/members
import server/row
import server/verbs { Verbs }
import ./access { accounts }
import ./people { Person }

// The public routes have no limit here, because the library has its own for each.
pub fn add_routes(edit router: http.Router<Text>) {
  router.with(members.slow, group => group.write("POST /login", log_in))
}

data Credentials is Json { email: Text, password: Password }

// The library adds the session's token to the reply.
fn log_in(_: Anyone<NoLimit>, request: Request, given: Credentials) -> Response {
  members.log_in(request, members.Login(given.email, given.password), accounts, (tx, member) => {
    person = row.required(tx.find<Person>(access.own_person(member.id), member.id))
    http.json(200, json.encode(person))
  })
}
