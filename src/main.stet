// A hangar work planner, as an HTTP API on Postgres. Any number of copies can share the database.
// The server comes first, and then its promises, which Stet only lets this file make.

import cores
import error
import json
import keys
import settings
import system
import server/config
import server/db { Db }
import server/http
import ./access { Login }
import ./accounts
import ./call_off
import ./database
import ./panels
import ./rejections
import ./signing
import ./step_sets
import ./planning
import ./steps
import ./jobs
import ./visits
import ./templates
import ./bodies
import ./queries

// ## The server

fn add_routes(edit router: http.Router<Login>) {
  accounts.add_routes(edit router)
  templates.add_routes(edit router)
  visits.add_routes(edit router)
  jobs.add_routes(edit router)
  call_off.add_routes(edit router)
  step_sets.add_routes(edit router)
  signing.add_routes(edit router)
  rejections.add_routes(edit router)
  panels.add_routes(edit router)
  router.health("/healthz", () => true)
}

// Only `aircraft_spelling`, from `visits.check_spelling`, has a sentence for the caller besides its
// message for the log. `http.json_errors` would send the message, which lacks the known spelling.
fn error_response(request: http.Request, failure: error.Error) -> http.Response {
  (sentence, values) = failure.sentence() else return http.json_errors(request, failure)
  body = json.object().put("error", fill_in(sentence, values)).put("code", failure.client_code())
  http.json(failure.status, body.finish())
}

// Puts each value in place of its name in braces, which the library only does on a web page.
fn fill_in(sentence: Str, values: [(Text, Text)]) -> Text {
  var filled: Text = sentence
  for (name, value) in values { filled = filled.replace("\{{name}}", value) }
  filled
}

// HOSTS lists the names that the server answers to, and DATABASE_URL names the database.
pub fn main() {
  system.private_file_modes()
  host = settings.host("HOST") else "127.0.0.1"
  port = settings.port("PORT") else 8080
  admin_token = Keys.get("ADMIN_TOKEN") else fail config.invalid("ADMIN_TOKEN", "it isn't set")
  if not keys.has_min_size(admin_token, 16) {
    fail config.invalid("ADMIN_TOKEN", "it's under 16 bytes, so it could be guessed")
  }

  http_config = http.Config { max_body: 65_536, staff_role: access.admin_rank }

  // Check the settings first, since a migration can't be undone.
  http_config.validate(host)

  // An aircraft's changes take turns by its lock. They read the same few rows, so serializable
  // transactions would keep being rolled back, and some would run out of tries.
  var opened = db.open_from_settings(db.all_read_committed())
  opened.migrate<database.Migrations>()

  cores.each(config.core_count(port), _ => {
    with Db = opened {
      http.serve(
        host,
        port,
        http_config,
        request => access.sign_in(request, admin_token),
        error_response,
        add_routes,
        order: queries.RefuseOnWrites {},
      )
    }
  })
}

// ## Promises
//
// These are proved of every route, including any that's added later. The headings go by the numbers
// of the rules in NOTES.md, and the last two have what all of those rest on. The claims may cover
// only part of a rule, and README.md says what checks the rest. Four rules have no heading:
// - Rules 9 and 15 have no claims.
// - Rule 10 has the last claim of rule 3, and the first of rule 5.
// - Rule 11 has the claim of rule 1, and those of `rejections.reject` and `planning.add_rework`.

// ## Rule 1: an opened panel keeps its closing

// An opened panel's steps are never removed. Nor is a rework set, which is part of rule 11.
claim before planning.remove_sets(_, _, sets) inside db.change {
  every set in sets { set.opened_by is none and set.rework_of is none }
}

// ## Rule 2: no panel is closed over an unfinished job

// A set is only closed if none of the jobs that were just read behind it is planned.
claim before signing.save_set(_, _, was, now) inside db.change {
  last signing.jobs_behind(_, set_id, _) returned behind
    and step_sets.lock(_, set_id) returned was
    and (now.closed_by == was.closed_by or every group in behind { group.status != :planned })
}

// ## Rule 3: what's signed is never deleted or changed
//
// Rule 1's claim keeps a signed set from being removed.

// A set is only saved with one more step signed, in the name of the caller. `steps.sign` claims
// that this replaces no signature, and skips no step.
claim before signing.save_set(_, signer, was, now) inside db.change {
  any steps.sign(set, _, signature, _) returned signed {
    set == was and signed == now and signature.by == signer.id
  }
}

// A job is signed in the name of the caller, and nothing else about it changes.
claim before signing.save_job(_, signer, was, now) inside db.change {
  now == jobs.Job { ..was, status: :finished, finished_by: signer.id, finished_at: now.finished_at }
}

// A planner never changes a finished or a canceled job, and never signs one. Nor do they change
// anything but a job's status and its visit, which is part of rule 10.
claim before jobs.save(_, _, was, now) inside db.change {
  was.status is :planned | :deferred
    and now.status != :finished
    and now == jobs.Job { ..was, status: now.status, visit_id: now.visit_id }
}

// ## Rule 4: nobody passes or rejects their own work

// That's the set's opening, its closing and the jobs that were just read behind it.
claim before signing.save_set(_, signer, was, now) inside db.change {
  last signing.jobs_behind(_, set_id, _) returned behind
    and step_sets.lock(_, set_id) returned was
    and (now.inspected_by == was.inspected_by
      or (now.inspected_by == signer.id
        and now.opened_by != signer.id
        and now.closed_by != signer.id
        and every group in behind { group.finished_by != signer.id }))
}

// It's also the openings, closings and jobs of the rejected sets that led to this one.
claim before signing.save_set(_, signer, was, now) inside db.change {
  now.inspected_by == was.inspected_by or any step_sets.leading_to(_, set) returned earlier {
    set == was
      and every rejected in earlier {
        rejected.opened_by != signer.id and rejected.closed_by != signer.id
      }
      and any signing.jobs_behind(_, _, sets) returned behind {
        sets == earlier[..] and every group in behind { group.finished_by != signer.id }
      }
  }
}

// ## Rule 5: a planned job has steps for each of its panels
//
// `steps.set_to_join` and `steps.needless` claim which sets are shared, and which are removed.

// Steps are asked for with all of a job's panels, in a visit of the aircraft that was locked.
claim before planning.join_steps(_, _, visit, id, panels) inside db.change {
  any jobs.insert(_, _, home, _) returned job {
    job.id.value == id and job.panels == panels and home == visit
  }
    or any jobs.lock(_, locked) returned job {
      locked == id and job.panels == panels and any visits.find(_, home_id) returned home {
        home_id == job.visit_id and home.aircraft == visit.aircraft
      }
    }
}

// The only jobs that lose their steps are the one that was locked, or those of a call-off.
claim before planning.leave_steps(_, _, ids) inside db.change {
  are_called_off(ids) or any jobs.lock(_, id) returned _ { ids == [id] }
}

// ## Rule 6: work is signed in order
//
// The order of a set's own steps follows from rule 3's first claim.

// No panel is opened unless, since the lock, no other set was found to hold it.
claim before signing.save_set(_, _, was, now) inside db.change {
  now.opened_by == was.opened_by or after step_sets.lock returned _ {
    any step_sets.under_way(_, aircraft, panel) returned holder {
      aircraft == was.aircraft and panel == was.panel and (holder is none or holder?.id == was.id)
    }
  }
}

// A job is only signed while it's planned and all of its panels are open.
claim before signing.save_job(_, _, was, _) inside db.change {
  was.status == :planned and any jobs.lock(_, id) returned job {
    job == was and any step_sets.of_job(_, job_id) returned sets {
      job_id == id and steps.are_all_open(was.panels, sets)
    }
  }
}

// ## Rule 7: each role does only its own work

// The account was found to have the caller's token and one of these roles, and is held to them.
spec fn has_role(account: Int, roles: [access.Role]) -> Bool {
  any access.account_with_role(_, _, allowed) returned id {
    id == account and every role in allowed { roles.has(role) }
  }
}

// Only planners plan.
claim before access.templates_for(by) inside db.change { has_role(by.id, [:planner]) }
claim before access.visits_for(by) inside db.change { has_role(by.id, [:planner]) }
claim before access.jobs_for(by) inside db.change { has_role(by.id, [:planner]) }
claim before access.needs_for(by) inside db.change { has_role(by.id, [:planner]) }
claim before access.step_sets_for(by) inside db.change { has_role(by.id, [:planner]) }

// Only mechanics and inspectors sign work, and only inspectors pass or reject it.
claim before access.jobs_to_sign(by) inside db.change { has_role(by.id, [:mechanic, :inspector]) }

claim before signing.save_set(_, by, was, now) inside db.change {
  has_role(by.id, [:inspector])
    or (has_role(by.id, [:mechanic, :inspector]) and now.inspected_by == was.inspected_by)
}

// Work is added by a planner or an inspector, and rework by an inspector alone.
claim before access.jobs_to_add(by) inside db.change { may_add_work(by.id) }
claim before access.needs_to_add(by) inside db.change { may_add_work(by.id) }
claim before access.step_sets_to_add(by) inside db.change { may_add_work(by.id) }
claim before access.step_sets_to_rework(by) inside db.change { may_reject(by.signer.id) }
claim before access.rejections_to_add(by) inside db.change { may_reject(by.signer.id) }

spec fn may_add_work(account: Int) -> Bool { has_role(account, [:planner, :inspector]) }
spec fn may_reject(account: Int) -> Bool { has_role(account, [:inspector]) }

// Those say who, and these say when: an inspector only does either once they've signed a rejection.
// These don't cover those, since `has_rejected` names no role. A mechanic would meet it by opening
// a set that was read with a reason, and only the database rules out such a row.
claim before access.jobs_to_add(by) inside db.change { plans_or_rejects(by.id) }
claim before access.needs_to_add(by) inside db.change { plans_or_rejects(by.id) }
claim before access.step_sets_to_add(by) inside db.change { plans_or_rejects(by.id) }
claim before access.step_sets_to_rework(by) inside db.change { has_rejected(by.signer.id) }
claim before access.rejections_to_add(by) inside db.change { has_rejected(by.signer.id) }

spec fn plans_or_rejects(account: Int) -> Bool {
  has_role(account, [:planner]) or has_rejected(account)
}

spec fn has_rejected(account: Int) -> Bool {
  any signing.save_set(_, by, _, now) returned _ { by.id == account and now.reason is not none }
}

// The only job that an inspector adds is the copy of one that was found behind the rejected sets.
claim before jobs.insert(_, by, _, work) inside db.change {
  has_role(by.id, [:planner]) or any rejections.listed_jobs returned listed {
    any job in listed {
      work.redo_of == job.id.value
        and work.template == job.template
        and work.title == job.title
        and work.panels == job.panels
    }
  }
}

// ## Rule 8: nothing is saved by a token or a role that has been taken away
//
// `access.account_with_role`, which rule 7 goes by, claims that it reads the role after the lock.

// An account that exists is only changed under its lock, so never during one of its own writes.
claim never uses access.accounts_to_add except [accounts.add_account]

// ## Rule 12: a redo job is never canceled
//
// Rule 13's `are_called_off` says that of a call-off.

claim before jobs.save(_, _, was, now) inside db.change {
  was.redo_of is none or now.status != :canceled
}

// ## Rule 13: a call-off keeps to its own visit
//
// `call_off.call_off_visit` claims that it misses none of the jobs that it finds.

claim before call_off.outstanding_jobs(_, visit) inside db.change { visits.lock returned visit }
claim before call_off.cancel(_, _, ids) inside db.change { are_called_off(ids) }

// Each of these jobs was found in a visit after that was locked. None is finished, canceled or a
// redo job.
spec fn are_called_off(ids: [Int]) -> Bool {
  any call_off.outstanding_jobs returned found {
    every id in ids {
      any job in found {
        job.id == id and job.status is :planned | :deferred and job.redo_of is none
      }
    }
  }
}

// ## Rule 14: a write doesn't ignore its body

// Nothing is signed as good until the request's body has been checked for saying nothing.
claim before signing.save_job(_, _, _, _) inside db.change { bodies.check_says_nothing returned _ }

claim before signing.save_set(_, _, _, now) inside db.change {
  now.reason is not none or bodies.check_says_nothing returned _
}

// Nor is a visit called off.
claim before call_off.cancel(_, _, _) inside db.change { bodies.check_says_nothing returned _ }

// ## For every rule: which functions may write

// Only these functions write at all, so a new route can't find its own way to a table.
claim never uses Db.write except [
  accounts.add_account,
  accounts.change_role,
  accounts.replace_token,
  accounts.revoke_token,
  templates.put_template,
  visits.add_visit,
  jobs.insert,
  jobs.save,
  call_off.cancel,
  planning.add_rework,
  planning.join_steps,
  planning.leave_steps,
  rejections.record,
  signing.save_job,
  signing.save_set,
]

// Only these functions write jobs and steps, so a new route has to keep the claims about them.
claim never uses access.jobs_to_add except [jobs.insert]
claim never uses access.jobs_for except [jobs.save, call_off.cancel]
claim never uses access.jobs_to_sign except [signing.save_job]
claim never uses access.step_sets_to_sign except [signing.save_set]
claim never uses access.step_sets_to_add except [planning.add_set]
claim never uses access.step_sets_to_rework except [planning.save_rework]
claim never uses access.step_sets_for except [planning.remove_sets]
claim never uses access.needs_to_add except [planning.join_steps]
claim never uses access.needs_for except [planning.leave_steps]
claim never uses access.rejections_to_add except [rejections.record]
claim never uses planning.add_set except [planning.join_steps, planning.add_rework]
claim never uses planning.save_rework except [planning.add_rework]
claim never uses planning.remove_sets except [planning.leave_steps]

// ## For every rule: the aircraft is locked first

// No route changes a job or a step until its transaction has locked an aircraft.
claim before access.jobs_for(_) inside db.change { access.lock_aircraft returned _ }
claim before access.jobs_to_add(_) inside db.change { access.lock_aircraft returned _ }
claim before access.jobs_to_sign(_) inside db.change { access.lock_aircraft returned _ }
claim before access.needs_for(_) inside db.change { access.lock_aircraft returned _ }
claim before access.needs_to_add(_) inside db.change { access.lock_aircraft returned _ }
claim before access.rejections_to_add(_) inside db.change { access.lock_aircraft returned _ }
claim before access.step_sets_for(_) inside db.change { access.lock_aircraft returned _ }
claim before access.step_sets_to_add(_) inside db.change { access.lock_aircraft returned _ }
claim before access.step_sets_to_rework(_) inside db.change { access.lock_aircraft returned _ }
claim before access.step_sets_to_sign(_) inside db.change { access.lock_aircraft returned _ }

// What's changed is what was locked. Each `lock` claims that it takes the lock of the row's own
// aircraft, and a job's or a set's that it reads the row again after the wait.
claim before jobs.insert(_, _, visit, _) inside db.change { is_locked(visit) }
claim before planning.add_rework(_, _, visit, _) inside db.change { is_locked(visit) }
claim before jobs.save(_, _, was, _) inside db.change { jobs.lock returned was }
claim before signing.save_job(_, _, was, _) inside db.change { jobs.lock returned was }
claim before signing.save_set(_, _, was, _) inside db.change { step_sets.lock returned was }

// The visit was locked, or one of its sets was.
spec fn is_locked(visit: visits.Visit) -> Bool {
  visits.lock returned visit
    or any step_sets.lock returned set { visits.find(_, set.visit_id) returned visit }
}

// What a signature depends on is read after the lock.
claim before step_sets.leading_to(_, _) inside db.change { step_sets.lock returned _ }
claim before signing.jobs_behind(_, id, _) inside db.change { step_sets.lock(_, id) returned _ }
claim before step_sets.of_job(_, id) inside db.change { jobs.lock(_, id) returned _ }
