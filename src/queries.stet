// Adds the routes that read. The library skips a query parameter that a handler doesn't take, and
// reads an empty one as none, so a list would show more than was asked for. These refuse both.
import error
import format
import json
import url
import server/db { Tx }
import server/http { Input }
import server/verbs { Caller, Verbs }
import ./access { Login }

// For a route that may go through everyone. With a time limit of its own, the limit on CPU time is
// for each batch, however many such requests are running.
pub const long_read = http.Options { time_limit: 2m }

// Like `router.query`. The route's parameters are the fields of its handler's `http.Query` inputs.
pub inline fn add<W: Caller<Login>, A: record of Input + HasParameters, R: http.Reply>(
  edit router: http.Router<Login>,
  route: verbs.Route<http.Reads, Login, Strict<W, A>, A, R>,
  handler: fn(W, edit Tx, ..A) -> R fails error.Error | json.Error,
) {
  from handler

  router.query(route, (strict: Strict<W, A>, edit tx: Tx, ..inputs) => {
    handler(strict.caller, edit tx, ..inputs)
  })
}

// What one of a handler's inputs reads from the query string.
trait HasParameters { parameters() -> List<Str> }

every http.Query is HasParameters {
  fn parameters() -> List<Str> { field_names<Self> }
}

every other type is HasParameters {
  fn parameters() -> List<Str> { [] }
}

const field_names<Q: http.Query>: List<Str> = format.names_of<Q, http.InQuery>()

// A caller who is admitted as a W, and whose whole query is read by the inputs A.
pub check Strict<W, A> { caller: W }

pub Strict<W: Caller<Login>, A: record of Input + HasParameters> is Caller<Login> {
  checks = W.checks
  role = W.role

  fn enter(by: W.By, request: http.Request) {
    W.enter(by, request)
    var known = List<Str>()
    for _<F> in A { known.append(F.parameters()) }
    check_query(request.target(), known)
  }

  fn admit(take by: W.By, given: W.Given, edit tx: W.Tx) -> Strict<W, A> {
    Strict { caller: W.admit(by, given, edit tx) }
  }
}

fn check_query(target: Str, known: [Str]) {
  query = target.cut('?').1 else return
  for sent in url.parse_query(query) {
    if not known.has(sent.name) {
      fail error.with_field(error.bad_request("this route has no such parameter"), sent.name)
    }

    // Every name contains the empty text, and paging has its own rules.
    if sent.value.is_empty() and sent.name is not "name" | "after" | "limit" {
      fail error.with_field(error.bad_request("it can't be empty"), sent.name)
    }
  }
}
