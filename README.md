# Shared hangar access tasks

This is an HTTP service that plans work in an aircraft hangar, and keeps its data in Postgres. Many maintenance jobs need the same access panel taken off. The service has that panel opened once for all of them, and keeps track of it until it has been closed and inspected.

Planners copy job templates into a *visit*, which is one stay of an aircraft in the hangar. The visit gets one *set* of steps for each panel: its opening, its closing and its inspection. As jobs are added, deferred, moved or canceled, needless sets are removed and fresh openings are added. Mechanics and inspectors sign the steps, and can ask which jobs are keeping a panel open. An inspector can reject a panel, which then has rework until it passes.

## From a plan to a passed panel
You need Stet, Postgres 14 or later, bash, openssl and curl 7.82 or later. In the project's folder, build the service and start it on a new development database. It serves http://127.0.0.1:8080, and the last line here waits for that.

    stet release
    export ADMIN_TOKEN=$(openssl rand -hex 16)
    DATA=$(mktemp -d) kit/bin/with-database out/main > server.log 2>&1 &
    curl -s --retry 60 --retry-delay 1 --retry-connrefused 127.0.0.1:8080/healthz

The admin adds a planner, a mechanic and an inspector, and gives each a token.

    call() { curl -s -X "$2" "127.0.0.1:8080$3" -H "Authorization: Bearer $1" ${4:+--json "$4"}; echo; }
    call $ADMIN_TOKEN POST /accounts '{"name": "Pat", "role": "planner"}'
    call $ADMIN_TOKEN POST /accounts '{"name": "Mo", "role": "mechanic"}'
    call $ADMIN_TOKEN POST /accounts '{"name": "Ida", "role": "inspector"}'
    pat=$(call $ADMIN_TOKEN POST /accounts/1/token | cut -d'"' -f4)
    mo=$(call $ADMIN_TOKEN POST /accounts/2/token | cut -d'"' -f4)
    ida=$(call $ADMIN_TOKEN POST /accounts/3/token | cut -d'"' -f4)

Pat plans two jobs. Both need panel 191AL, so they share set 1. The pump also needs 192AR, which gets set 2.

    call $pat PUT /templates/PUMP '{"title": "Replace the pump", "panels": ["191AL", "192AR"]}'
    call $pat PUT /templates/DUCT '{"title": "Check the duct", "panels": ["191AL"]}'
    call $pat POST /visits '{"aircraft": "G-ABCD", "title": "C check"}'
    call $pat POST /visits/1/jobs '{"template": "PUMP"}'
    call $pat POST /visits/1/jobs '{"template": "DUCT"}'
    call $pat GET /visits/1/step-sets

Mo opens both panels. The two jobs now keep 191AL open, so its closing is refused with `jobs_unfinished`.

    call $mo POST /step-sets/1/opening
    call $mo POST /step-sets/2/opening
    call $mo GET /aircraft/G-ABCD/panels/191AL
    call $mo POST /step-sets/1/closing

Mo finishes the jobs and closes the panels, and Ida passes them. The visit's `work_left` is then all zeros.

    call $mo POST /jobs/1/finish
    call $mo POST /jobs/2/finish
    call $mo POST /step-sets/1/closing
    call $mo POST /step-sets/2/closing
    call $ida POST /step-sets/1/inspection
    call $ida POST /step-sets/2/inspection
    call $pat GET /visits/1

When you're done, `kill $!` stops the server and its database.

## Routes
Each takes a bearer token, apart from `GET /healthz`, which doesn't ask the database. Anyone who's signed in may read everything. NOTES.md has the rules that must always hold, and the finer ones that this page leaves out.

| Who | Route | What it does |
|-|-|-|
| Admin | `POST /accounts` `{name, role}` | Adds a `planner`, a `mechanic` or an `inspector` |
| | `PATCH /accounts/:id` `{role}` | Changes their role |
| | `POST` or `DELETE /accounts/:id/token` | Replaces or revokes their token |
| Planner | `PUT /templates/:code` `{title, panels}` | Adds or revises a template |
| | `POST /visits` `{aircraft, title}` | Adds a visit |
| | `POST /visits/:id/jobs` `{template}` | Copies a template into the visit, as a `planned` job |
| | `POST /jobs/:id/defer`, `/resume` or `/cancel` | Makes the job `deferred`, `planned` again or `canceled` |
| | `POST /jobs/:id/move` `{visit_id}` | Plans it in another visit of the same aircraft |
| | `POST /visits/:id/call-off` | Cancels the visit's planned and deferred jobs, apart from redo jobs |
| Mechanic or inspector | `POST /step-sets/:id/opening` or `/closing` | Signs that step |
| | `POST /jobs/:id/finish` | Signs the job as `finished`, while all of its panels are open |
| Inspector | `POST /step-sets/:id/inspection` | Passes the set |
| | `POST /step-sets/:id/rejection` `{reason, jobs}` | Rejects it, in place of the inspection |
| Anyone | `GET /aircraft/:aircraft/panels/:panel` | Says whether the panel is open, and which jobs keep it so |
| | `GET /aircraft/:aircraft/rejections?status=` | Lists its `open` or `cleared` rejections, oldest first |
| | `GET /visits/:id` | Counts the visit's `work_left`: its planned jobs, its deferred redo jobs and its unsigned steps |
| | `GET /visits/:id/step-sets?panel=&next_step=` | Lists its sets. `next_step=closing` gives its open panels |
| | `GET /visits/:id/jobs?panel=&status=` | Lists its jobs |
| | `GET /accounts`, `/templates`, `/templates/:code`, `/visits?aircraft=`, `/jobs/:id` | Lists or shows those |

- A panel, an aircraft or a template's code is 1 to 40 capital letters, digits and hyphens. A template has up to 200 panels. A title has up to 200 characters, and a person's name up to 100. A reason has up to 1,000, not all white space, and a rejection may list up to 100 `jobs`.
- A filter that's empty, as in `?status=`, is ignored.
- A query parameter that its route doesn't take gets 400, with an error that names it. Writes take none, and `/healthz` ignores its query.
- A write that's shown with no fields gets 400 unless its body is empty or `{}`, with only JSON's white space in or around the braces. The others get 400 for an unknown field.
- A panel gets 404 unless a job or a set of that aircraft names it, in any status and any visit. Templates don't count.
- A list has up to 100 `items`, or fewer with `?limit=`. Pass its `next` as `?after=` to get the rest.
- A write that's repeated with the same `Idempotency-Key` header within a day is done once, apart from replacing a token. A different request with that key gets `key_reused`.
- A refusal is a 409 with an `error` and a `code`: `already_signed`, `out_of_order`, `panel_held`, `jobs_unfinished`, `own_work`, `panel_not_open`, `not_behind`, `redo_required`, `wrong_status`, `same_visit`, `other_aircraft`, `aircraft_spelling`, `name_taken` or `key_reused`.

## Spelling an aircraft
- An aircraft's first visit gets `aircraft_spelling` if it differs only in hyphens from a known aircraft, as `GABCD` does from `G-ABCD`. The error gives the known spelling. Codes are otherwise compared exactly.
- **The first spelling stands,** even if it was the mistake. Neither another typo in an aircraft nor one in a template's panels is caught.
- If a database already has visits under two spellings, those stay separate aircraft, and both can have new visits.

## Rejections
- A set shows its `result` (`passed` or `rejected`), its `reason` and its `rework_of`, each null where it doesn't apply.
- A rejection gives the visit a *rework set* for the panel: its unopened set if it has one, or else a new one. That's never removed as needless, and can be rejected in turn. Other visits can't open the panel until it has passed.
- Whoever signed an opening, a closing or a job of the rejected sets can't pass or reject their rework. Whoever only rejected them can.
- Each listed job must have been finished behind the set, or behind a rejected set that led to it. It stays finished, and the visit gets a *redo job*: a planned copy that names it in `redo_of`. If it has one that's planned or deferred already, that's shared. A redo job can be deferred, resumed or moved, but not canceled.
- A rejection is `cleared` once its panel has passed and its `redo_jobs` are finished. The list also has its `step_set_id`, `visit_id`, `panel`, `reason`, `signed_by` and `signed_at`.

## Calling off a visit
- The reply is the visit, as `GET /visits/:id` then shows it, with `jobs_canceled`. The visit can be given jobs again.
- **Some work may be left, so read its `work_left`.** An opened panel keeps its closing and its inspection, and a rejected one keeps its rework set. A redo job stays planned, with its steps, or stays deferred. Either way it's counted.
- It's one transaction, and the aircraft's other writes wait for it. 1,500 jobs behind 300 panels take about half a second with 5 panels each, and 10 s with 200 each. Like any request, it has 30 s. If a visit is too large for that, cancel its jobs singly.

## Running it in production
Set `DATABASE_URL` and `ADMIN_TOKEN`, and run `out/main` by itself, with `HOST`, `PORT` and `HOSTS` (the names that it answers to) as you need. It creates its own tables, and several copies can share a database. Each has 16 connections to it, unless you set `SQL_POOL`.

"Own work" goes by account, so the admin has to give each person just one.

When you upgrade from a build that has no rejections, stop all of its copies first, since it would take a rejected set for a passed one. It won't start again on the upgraded database.

Back it up with `pg_dump`, and restore the whole dump into an empty database. That adds the rules after the rows, some of which they'd refuse as new ones. It also brings back the tokens and roles of that time, so repeat any later changes to those.

## What's proved, checked and tested
SPEC.md makes four promises. Each is proved of every route, checked again by the database at every commit, and tested.

1. **An opened panel always has a closing task.** An opening and its closing are in one row. It's proved that no route asks to remove a set that it read as opened, and the database refuses to delete one.
2. **A panel can't be closed while a job needing it is unfinished,** which means planned in that visit. It's proved that a closing is only saved if no planned job was found behind the set, and the database refuses a closed set that has one.
3. **Signed steps are never deleted.** It's proved that a signature replaces no other, and that no route asks to remove an opened set or to change a finished job. The database refuses to delete or change a signed step or a signed job.
4. **Nobody inspects their own work.** It's proved that an inspector signed none of the openings, closings and jobs that were found for the set, or for the rejected sets that led to it. The database checks the same from its own rows.

**The proofs stop at the SQL.** They cover what a route decides from the rows that it has read, and what it asks to have saved. It's only tested that its queries find the right rows, that just what it asks for is saved, and that its locks make others wait. The rest of this page has the details.

**Proved of every route,** including any that's added later (src/main.stet, which lists these by the rules in NOTES.md):
- A panel isn't closed while a planned job is behind its set. That leaves out deferred jobs, and other visits' jobs.
- A panel isn't opened if another set was found to hold it, which an opened set or a rework set does until it's inspected.
- Nobody passes or rejects a set if they signed its opening, its closing or one of its jobs, or those of a rejected set that led to it.
- A job is signed only while it's planned and each of its panels is open.
- A signature is in the caller's name. It replaces no other, and changes nothing else about the job or the set but for a rejection's reason.
- A finished or a canceled job is never changed, and a redo job is never canceled.
- An opened set is never removed, so it keeps its closing. Nor is a rework set.
- Only a mechanic or an inspector signs, and only an inspector passes or rejects.
- Only a planner writes templates, visits or the plan, except that an inspector's rejection adds steps and redo jobs.
- A route locks the aircraft before it changes a job or a step, and only then reads the jobs and sets that a signature or a cancellation depends on.
- A writer's role is read after their account has been locked.
- Nothing is written except by the functions that src/main.stet lists.

Those say what can't happen. What's allowed is **proved of the functions that decide** (src/steps.stet, src/job_status.stet and `signing.sign_job`). That the routes carry out these decisions is only tested.
- A set's steps can't be skipped, and its next step is refused only for a reason above.
- A planned job can be finished whenever its panels are open.
- A job can be canceled exactly when it's planned or deferred, and isn't a redo job.
- When a job leaves its sets, those chosen for removal are exactly the unopened ones that no job needs and that aren't rework.
- A new job is given its panel's unclosed set to share, whenever there is one.

**Proved of two routes,** whenever they succeed:
- A rejection has asked for its reason to be saved, for a set to be marked as its rework, and for a place in the list of rejections.
- A call-off has asked for each planned or deferred job that it found, apart from redo jobs, to be taken off its steps and canceled. It asks that for no other job.

**Checked by the database at every commit** (src/database.stet). That covers other programs' writes too, though not their signers' roles, their times or the order of their ids.
- Signed steps, signed jobs and canceled jobs aren't deleted or changed. A closing is in the same row as its opening.
- A signed job stays behind the sets that it was signed behind.
- No closed set has a planned job, and no inspector has signed the same set's other steps or its jobs.
- A planned or a finished job has a set for each of its panels, and for no other. A deferred or a canceled one has none. A visit has at most one unclosed set for a panel, and no unopened set without a job, unless it's rework.
- A set's steps are signed in order, and a job only while its panels are open. An aircraft's panel has one uninspected opening or rework set at a time.
- A job keeps its panels, and no job, set or visit changes aircraft.
- A set that's being rejected gets a rework set and a place in the list. Neither is deleted, and its reason and redo jobs don't change. Nobody inspects rework who worked on a set that led to it.
- No set is added already inspected, and a rejected panel's later sets aren't inspected ahead of its rework.
- No aircraft is renamed, or added if it differs from another only in hyphens.
- A redo job isn't canceled or deleted, and a job has at most one that's planned or deferred.

**Only tested,** besides what's named above:
- A request acts on the job or the set in its path, and takes the action that it names.
- Each job that a rejection lists gets or shares a redo job, and the rejection stays open until those are finished and its panel has passed.
- A call-off is saved whole or not at all, and leaves other visits alone.
- The replies are right, including which jobs are keeping a panel open and a visit's `work_left`.
- Sign-in finds the right account, reading needs a token, only the admin manages accounts, and tokens stay secret.
- Taking away a token or a role waits for that person's writes.
- Bad bodies, and query parameters that a route doesn't take, are refused and change nothing.
- An unknown panel gets 404, and an aircraft's second spelling gets `aircraft_spelling`, even in a race.
- A signature has the right time, and a retry is done once.

| Test | What it does |
|-|-|
| src/model.tests | Compares the server with a plain model after each request of three random days, with two aircraft and people who change roles |
| src/rejections.tests, src/redo.tests, src/follow_up.tests | Follow rejections through their rework and redo jobs, and upgrade a database from before them |
| src/call_off.tests | Calls off visits, including those with open panels, rework and redo jobs |
| src/unused_input.tests | Sends every route query parameters, and every write bodies, that it doesn't use |
| src/visits.tests | Tries random spellings of aircraft, and upgrades a database that has two of one |
| src/locks.tests | Holds an aircraft's lock and queues pairs of requests behind it. Both have to wait, and end as if they had been sent in turn |
| src/races.tests | Races people against each other, crashes the server and loses its replies |
| src/lost_access.tests | Takes a token or a role away during each kind of write. Nothing may be saved once the admin has been answered |
| src/access.tests | Tries every route in every role, and compares the hangar's tables before and after each kind of signature, and a call-off |
| src/accounts.tests | Looks for a token in the log, in what's sent to the database and in other people's replies |
| src/database.tests | Sends the database writes that break its rules |
| test/backup.py | Restores a dump that has inspected sets and two spellings of an aircraft |
| test/busy_hangar.py | Loads two real copies of the server at once, sends the largest rejection, and calls off 1,500 jobs |
