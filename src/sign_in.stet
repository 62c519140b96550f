// Sessions and passwords.

import json { Json }
import smtp
import server/account { Password }
import server/http { Anyone, NoLimit, Request, Response, SignedIn }
import server/members
import server/password_reset
import server/row
import server/verbs { Verbs }
import ./access { accounts }
import ./people { Person }

// The public routes have no limit here, because the library has its own for each.
pub fn add_routes(edit router: http.Router<Text>) {
  router.write("POST /logout", log_out)
  router.write("POST /forgot-password", request_code)
  router.with(members.slow, group => {
    group.write("POST /login", log_in)
    group.write("POST /password", set_password)
  })
}

data Credentials is Json { email: Text, password: Password }

// The library adds the session's token to the reply.
fn log_in(_: Anyone<NoLimit>, request: Request, given: Credentials) -> Response {
  members.log_in(request, members.Login(given.email, given.password), accounts, (tx, member) => {
    person = row.required(tx.find<Person>(access.own_person(member.id), member.id))
    http.json(200, json.encode(person))
  })
}

fn log_out(caller: SignedIn<Text>, request: Request) -> Response {
  members.log_out(request, caller, accounts)
}

data Forgotten is Json { email: Text }

// The reply is the same for any address, so that it doesn't tell who works here.
fn request_code(_: Anyone<NoLimit>, request: Request, forgotten: Forgotten) -> Response {
  password_reset.request_code(request, forgotten.email, accounts)
  http.empty(202)
}

data NewPassword is Json { code: Text, password: Password }

fn set_password(_: Anyone<NoLimit>, request: Request, new: NewPassword) -> Response {
  password_reset.finish(request, new.code, new.password, accounts, (_, _) => http.empty(204))
}

// Runs until the server stops.
pub fn mail_codes(sender: smtp.Address) {
  password_reset.mail_codes(
    sender.as_str(),
    accounts,
    code => "To choose a new password for the due book, use this code within an hour:\n\n{code}\n",
    invitation_text: code => some(invitation(code)),
    invitation_subject: "Choose your password",
  )
}

fn invitation(code: Str) -> Text {
  "You've been added to the due book. To choose a password, use this code within a week:\n\n{code}\n"
}
