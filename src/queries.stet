// Refuses a query with a name that its call doesn't take. The library would ignore it, so a day
// that's misspelled or in the wrong place would be taken for today.

import error
import url
import server/db { Tx }
import server/http { Arrived, Input, OrderSteps, Request, Response, Staff }
import server/marks
import server/row_ids
import server/verbs { Verbs }

// A call that reads its query has to be here, with the fields of its `http.Query` inputs.
table names_taken(call: Str) -> List<Text> {
  "GET /people"           => ["limit", "after"]
  "GET /fuels"            => ["limit", "after"]
  "GET /flues"            => ["limit", "after", "due_by", "was_reminder_refused"]
  "GET /flues/:id/visits" => ["limit", "after"]
  "GET /diary"            => ["from"]
  "GET /routes"           => ["day"]
  "GET /routes.csv"       => ["day"]
  "GET /my-route"         => ["day"]
  else                    => []
}

// The library's usual order of refusals, with the query's just after 401 and 403.
pub data Checked {}

pub Checked is http.Order<Text> {
  fn answer(self, edit arrived: Arrived<Text>, steps: OrderSteps<Text>) -> Response {
    arrived.require_path()
    route = arrived.require_route()
    if not route.needs_caller { return arrived.run(steps, route) }

    method = if route.method == "HEAD" { "GET" } else { route.method }
    call = "{method} {arrived.pattern(route)}"
    refusal = refusal_of(call, arrived.request().target()) else return arrived.run(steps, route)
    arrived.require_caller()
    if not ranked_calls.has(call) { fail refusal }

    // Such a call refuses its own query, but may fail for something else before it gets that far.
    arrived.run(steps, route) catch e {
      if e.status is 401 | 403 { fail e }
      fail refusal
    }
  }
}

// `target` is the request's path and query. Returns none if the call takes every name there.
fn refusal_of(call: Str, target: Str) -> error.Error? {
  params = url.parse_query(try target.cut('?').1)
  taken = names_taken(call)
  unknown = try params.first_where(param => not taken.has(param.name))
  error.with_field(
    error.bad_request("isn't a name that this call takes in its query"),
    unknown.name,
  )
}

// ## Calls that depend on rank
// These get 403 if the caller doesn't outrank the person that they name. The accounts library only
// tells that as it makes the change, so their query can't be refused until afterward.

const ranked_calls: List<Text> = ["POST /people", "PATCH /people/:id"]

// Like `router.change`, but the query is refused at the end of the handler's transaction, which
// rolls its change back. The handler has nothing to do about that.
pub inline fn add_ranked_change<A: record of Input, R: row_ids.Searchable + verbs.Outcome of db.Recorded>(
  edit router: http.Router<Text>,
  route: verbs.Route<http.Writes, Text, StaffWithTarget, A, R>,
  handler: pure fn(Staff<Text>, edit Tx, ..A) -> R fails error.Error allowing marks.InTx,
) {
  from handler

  require ranked_calls.has(route.text())

  call = copy route.text()
  router.change(route, (caller: StaffWithTarget, edit tx: Tx, ..inputs) => {
    reply = handler(caller.staff, edit tx, ..inputs)
    if refusal_of(call, caller.target) is some(refusal) { fail refusal }
    reply
  })
}

// The route's inputs are the handler's own, so the request's target comes with the caller.
pub check StaffWithTarget { staff: Staff<Text>, target: Text }

data WholeRequest { request: Request }

pub StaffWithTarget is verbs.Caller<Text> {
  checks = []

  fn admit(
    take by: Staff<Text>,
    given: WholeRequest,
    edit _tx: verbs.NoDatabase,
  ) -> StaffWithTarget {
    StaffWithTarget { staff: by, target: given.request.target() }
  }
}
