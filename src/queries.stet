// Refuses a query with a name that its call doesn't take. The library would ignore it, so a day
// that's misspelled or in the wrong place would be taken for today.

import error
import url
import server/http { Arrived, OrderSteps, Request, Response }

// A call that reads its query has to be here, with the fields of its `http.Query` inputs.
table names_taken(call: Str) -> List<Text> {
  "GET /people"           => ["limit", "after"]
  "GET /fuels"            => ["limit", "after"]
  "GET /flues"            => ["limit", "after", "due_by", "was_reminder_refused"]
  "GET /flues/:id/visits" => ["limit", "after"]
  "GET /diary"            => ["from"]
  "GET /routes"           => ["day"]
  "GET /routes.csv"       => ["day"]
  "GET /my-route"         => ["day"]
  else                    => []
}

// Whether these get 403 depends on the person that they name, which only their handlers can tell.
// So each handler ends with `refuse_unknown`, which rolls its change back.
const ranked_routes: List<Text> = ["POST /people", "PATCH /people/:id"]

// The library's usual order of refusals, with the query's just after 401 and 403.
pub data Checked {}

pub Checked is http.Order<Text> {
  fn answer(self, edit arrived: Arrived<Text>, steps: OrderSteps<Text>) -> Response {
    arrived.require_path()
    route = arrived.require_route()
    if not route.needs_caller { return arrived.run(steps, route) }

    method = if route.method == "HEAD" { "GET" } else { route.method }
    call = "{method} {arrived.pattern(route)}"
    name = unknown_name(call, arrived.request()) else return arrived.run(steps, route)
    arrived.require_caller()
    if ranked_routes.has(call) {
      _ = arrived.run(steps, route) catch e {
        if e.status is 401 | 403 { fail e }
      }
    }

    fail refusal(name)
  }
}

pub fn refuse_unknown(request: Request) {
  if unknown_name("{request.method} {request.route()}", request) is some(name) {
    fail refusal(name)
  }
}

fn unknown_name(call: Str, request: Request) -> Text? {
  params = url.parse_query(try request.target().cut('?').1)
  taken = names_taken(call)
  params.first_where(param => not taken.has(param.name))?.name
}

fn refusal(name: Str) -> error.Error {
  error.with_field(error.bad_request("isn't a name that this call takes in its query"), name)
}
