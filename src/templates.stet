// A job template says which panels a job needs off. A job is a copy, so revising a template leaves
// the jobs that were made from it as they are.
import error
import json { Json }
import sql { Row }
import server/db { Page, Tx }
import server/http
import server/owned
import server/row
import server/row_ids { Id }
import server/verbs { Verbs }
import ./access { Login, Planner, Templates }
import ./names { Code, Title }
import ./queries { NoFilter, PageReader, Reader }

pub fn add_routes(edit router: http.Router<Login>) {
  router.change("PUT /templates/:code", put_template)
  router.read("GET /templates", list_templates)
  router.query("GET /templates/:code", show_template)
}

type Panels = List<Code> where it.size <= 200, "can't have more than 200 panels"

data Revision is Json { title: Title, panels: Panels }
pub data Template is Json, Row { code: Id<Templates>, title: Text, panels: List<Text> }

// Fails with 404 if there's no such template.
pub fn find(edit tx: Tx, code: Code) -> Template {
  tx.one<Template>("select * from {access.templates()} where code = {code}")
    else fail error.not_found("There's no such template.")
}

fn put_template(planner: Planner, edit tx: Tx, code: Code, revision: Revision) -> Template {
  var panels: List<Text> = revision.panels.map(panel => "{panel}").sorted()
  panels.dedup()
  row.required(tx.execute_one<Template>("""
    insert into {access.templates_for(planner)} (code, title, panels)
    values ({code}, {revision.title}, {panels}::text[])
    on conflict (code) do update set title = excluded.title, panels = excluded.panels
    returning *
    """))
}

fn list_templates(_: PageReader<NoFilter>, paging: owned.Wanted<100>) -> Page<Template> {
  db.page<Template>(access.templates(), "code", paging.page())
}

fn show_template(_: Reader, edit tx: Tx, code: Code) -> Template { find(edit tx, code) }
