// The library ignores a query parameter that no handler reads, but whoever sends ?result=failed
// doesn't mean to pass a panel. So every request's query is checked here, once its caller is known
// and before any of its inputs is read.
import error
import format
import url
import server/http { SignedIn }
import server/verbs { NoDatabase }
import ./access { Login }

// ## Reads
//
// A read's caller is anyone who's signed in, and its type says which parameters the route takes.

// The caller of a read that takes none.
pub check Reader {}

pub Reader is verbs.Caller<Login> {
  checks = []
  never_refuses = true
  fn enter(_by: SignedIn<Login>, request: http.Request) { check_has_only(request, []) }
  fn admit(take _by: SignedIn<Login>, _given: (), edit _tx: NoDatabase) -> Reader { Reader {} }
}

// The caller of a read that has pages. It takes `after`, `limit` and the fields of its filter.
pub check PageReader<Filter> {}

pub data NoFilter is http.Query {}

pub PageReader<Filter: http.Query> is verbs.Caller<Login> {
  checks = []
  never_refuses = true

  fn enter(_by: SignedIn<Login>, request: http.Request) {
    check_has_only(request, page_parameters<Filter>)
  }

  fn admit(take _by: SignedIn<Login>, _given: (), edit _tx: NoDatabase) -> PageReader<Filter> {
    PageReader<Filter> {}
  }
}

const page_parameters<Filter: http.Query>: List<Str> =
  format.names_of<Filter, http.InQuery>() + ["after", "limit"]

// ## Writes

// The library's usual order, except that a write with any query parameter is refused.
pub data RefuseOnWrites {}

pub RefuseOnWrites is http.Order<Login> {
  fn answer(
    self,
    edit arrived: http.Arrived<Login>,
    steps: http.OrderSteps<Login>,
  ) -> http.Response {
    arrived.require_path()
    route = arrived.require_route()
    arrived.require_caller()
    if route.writes { check_has_only(arrived.request(), []) }
    arrived.run(steps, route)
  }
}

// Fails with 400, naming the first parameter that isn't allowed.
fn check_has_only(request: http.Request, allowed: [Str]) {
  query = request.target().cut('?').1 else return
  if url.parse_query(query).first_where(param => not allowed.has(param.name)) is some(unknown) {
    fail error.with_field(
      error.bad_request("this route takes no such query parameter"),
      unknown.name,
    )
  }
}
