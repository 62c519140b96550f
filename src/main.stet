// A chimney sweeping firm's due book. Any number of copies can share the database. NOTES.md has the
// rules that must always hold, database.stet has the tables, and access.stet says who reaches them.

import cores
import settings
import smtp
import system
import server/account
import server/config
import server/db { Db }
import server/http
import server/mail
import server/members_sql
import server/session
import server/session_sql
import ./access { Role }
import ./bookings
import ./calendar
import ./database
import ./day_sheet
import ./diary
import ./flues
import ./fuels
import ./moves
import ./outgoing_mail
import ./people
import ./planning
import ./printout
import ./queries
import ./reminders
import ./sign_in
import ./visits

// The only calls that someone outside the office may make.
const calls_outside_office: List<Text> = [
  "POST /login",
  "POST /forgot-password",
  "POST /password",
  "POST /logout",
  "GET /my-route",
  "POST /flues/:id/visits",
]

fn add_routes(edit router: http.Router<Text>, relay: mail.Relay, sender: smtp.Address) {
  from relay

  claim before http.Router.adds(_, route, _) {
    route.entry is :staff or calls_outside_office.has(route.text)
  }

  sign_in.add_routes(edit router)
  people.add_routes(edit router)
  fuels.add_routes(edit router)
  flues.add_routes(edit router)
  visits.add_routes(edit router)
  bookings.add_routes(edit router)
  diary.add_routes(edit router)
  planning.add_routes(edit router)
  moves.add_routes(edit router)
  day_sheet.add_routes(edit router)
  printout.add_routes(edit router)
  reminders.add_routes(edit router)
  router.background(() => sign_in.mail_codes(sender))
  router.background(() => reminders.run(relay, sender))
}

// README.md lists the settings.
pub fn main() {
  system.private_file_modes()
  host = settings.host("HOST") else "127.0.0.1"
  port = settings.port("PORT") else 8080
  firm_zone = calendar.zone_from_settings()
  sender = outgoing_mail.sender_from_settings()
  http_config = http.Config { max_body: 65_536, staff_role: Int(Role.office) }

  // Check the settings first, since a migration can't be undone.
  _ = outgoing_mail.relay_from_settings()  // Each core makes its own below.
  session.bearer_only()
  http_config.validate(host)
  account.reserve_hash_memory()

  // Transactions behave as if they ran one at a time, across all copies of the server. So what a
  // handler has checked is still true when it commits.
  var opened = db.open_from_settings(db.all_serializable())

  // A new interval can take seconds to reach every flue of a large book. With the default of 2 s,
  // it would keep losing to the reminders that are going out meanwhile.
  opened.max_write_pause = 10s
  opened.migrate<database.Migrations>()
  with Db = opened { people.add_owner_from_settings() }

  cores.each(config.core_count(port), _ => {
    relay = outgoing_mail.relay_from_settings()
    with Db = opened,
        session.Sessions = session_sql.in_db(),
        settings.Given = settings.give(firm_zone),
        mail.Transport = relay {
      http.serve(
        host,
        port,
        http_config,
        request => members_sql.identify_caller(request, access.accounts),
        http.json_errors,
        router => add_routes(edit router, relay, sender),
        order: queries.Checked {},
      )
    }
  })
}
