// The library ignores a query parameter that no handler reads, but whoever sends ?result=failed
// doesn't mean to pass a panel. So every request's query is checked here, before its route runs.
import error
import url
import server/http
import ./access { Login }

pub data RefuseUnknown {}

// It's the library's usual order, with the query checked once the caller is known.
pub RefuseUnknown is http.Order<Login> {
  fn answer(
    self,
    edit arrived: http.Arrived<Login>,
    steps: http.OrderSteps<Login>,
  ) -> http.Response {
    arrived.require_path()
    route = arrived.require_route()
    arrived.require_caller()
    allowed: List<Text> = if route.writes { [] } else { read_by(arrived.pattern(route)) }
    check_has_only(arrived.request(), allowed)
    arrived.run(steps, route)
  }
}

// The fields of each read's `Filter`, and its paging.
table read_by(pattern: Str) -> List<Text> {
  "/accounts"                         => ["after", "limit"]
  "/templates"                        => ["after", "limit"]
  "/visits"                           => ["after", "limit", "aircraft"]
  "/visits/:visit_id/jobs"            => ["after", "limit", "panel", "status"]
  "/visits/:visit_id/step-sets"       => ["after", "limit", "panel", "next_step"]
  "/aircraft/:aircraft/panels/:panel" => ["after", "limit"]
  "/aircraft/:aircraft/rejections"    => ["after", "limit", "status"]
  else                                => []
}

// Fails with 400, naming the first parameter that isn't allowed.
fn check_has_only(request: http.Request, allowed: [Text]) {
  query = request.target().cut('?').1 else return
  if url.parse_query(query).first_where(param => not allowed.has(param.name)) is some(unknown) {
    fail error.with_field(
      error.bad_request("this route takes no such query parameter"),
      unknown.name,
    )
  }
}
