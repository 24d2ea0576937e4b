# Shared hangar access tasks

An HTTP service, on Postgres, that merges the panel openings shared by maintenance jobs. Planners copy job templates into a visit, and the visit gets one *set* of steps for each panel: its opening, its closing and its inspection. As jobs are added, deferred, moved or canceled, needless sets are removed and fresh openings are added. Mechanics and inspectors sign the steps, and can ask which jobs are keeping a panel open. An inspector can reject a panel, which then has rework until it passes.

NOTES.md has the rules, and the questions that the owner has settled.

## Running it
It needs Postgres 14 or later. Build it with `stet release`, and then:

    export ADMIN_TOKEN=$(openssl rand -hex 16)
    kit/bin/with-database out/main &

That serves http://127.0.0.1:8080 on a development database. In production, set `DATABASE_URL` and run `out/main` by itself, with `HOST`, `PORT` and `HOSTS` (the names that it answers to) as you need. It creates its own tables, and several copies can share a database. Each has 16 connections to it, unless you set `SQL_POOL`.

When you upgrade from a build that has no rejections, stop all of its copies first, since it would take a rejected set for a passed one. It won't start again on the upgraded database.

Back it up with `pg_dump`, and restore the whole dump into an empty database. That adds the rules after the rows, some of which they'd refuse as new ones. It also brings back the tokens and roles of that time, so repeat any later changes to those.

Once it's up, this plans two jobs behind one panel, opens it, and asks what's keeping it open:

    call() { curl -s -X "$2" "127.0.0.1:8080$3" -H "Authorization: Bearer $1" ${4:+--json "$4"}; echo; }
    call $ADMIN_TOKEN POST /accounts '{"name": "Pat", "role": "planner"}'
    call $ADMIN_TOKEN POST /accounts '{"name": "Mo", "role": "mechanic"}'
    pat=$(call $ADMIN_TOKEN POST /accounts/1/token | cut -d'"' -f4)
    mo=$(call $ADMIN_TOKEN POST /accounts/2/token | cut -d'"' -f4)

    call $pat PUT /templates/PUMP '{"title": "Replace the pump", "panels": ["191AL", "192AR"]}'
    call $pat PUT /templates/DUCT '{"title": "Check the duct", "panels": ["191AL"]}'
    call $pat POST /visits '{"aircraft": "G-ABCD", "title": "C check"}'
    call $pat POST /visits/1/jobs '{"template": "PUMP"}'
    call $pat POST /visits/1/jobs '{"template": "DUCT"}'

    call $mo GET /visits/1/step-sets          # two sets, since 191AL is shared
    call $mo POST /step-sets/1/opening
    call $mo GET /aircraft/G-ABCD/panels/191AL   # both jobs keep it open
    call $mo POST /step-sets/1/closing        # refused, with jobs_unfinished

## Routes
Each takes a bearer token, apart from `GET /healthz`, which doesn't ask the database. Anyone who's signed in may read everything.

| Who | Route | What it does |
|-|-|-|
| Admin | `POST /accounts` `{name, role}` | Adds a `planner`, a `mechanic` or an `inspector` |
| | `PATCH /accounts/:id` `{role}` | Changes their role |
| | `POST` or `DELETE /accounts/:id/token` | Replaces or revokes their token |
| Planner | `PUT /templates/:code` `{title, panels}` | Adds or revises a template |
| | `POST /visits` `{aircraft, title}` | Adds a visit |
| | `POST /visits/:id/jobs` `{template}` | Copies a template into the visit, as a `planned` job |
| | `POST /jobs/:id/defer`, `/resume` or `/cancel` | Makes the job `deferred`, `planned` again or `canceled` |
| | `POST /jobs/:id/move` `{visit_id}` | Plans it in another visit of the same aircraft |
| | `POST /visits/:id/call-off` | Cancels the visit's planned and deferred jobs, apart from redo jobs |
| Mechanic or inspector | `POST /step-sets/:id/opening` or `/closing` | Signs that step |
| | `POST /jobs/:id/finish` | Signs the job as `finished`, while all of its panels are open |
| Inspector | `POST /step-sets/:id/inspection` | Passes the set |
| | `POST /step-sets/:id/rejection` `{reason, jobs}` | Rejects it, in place of the inspection |
| Anyone | `GET /aircraft/:aircraft/panels/:panel` | Says whether the panel is open, and which jobs keep it so |
| | `GET /aircraft/:aircraft/rejections?status=` | Lists its `open` or `cleared` rejections, oldest first |
| | `GET /visits/:id` | Counts the visit's `work_left`: its planned jobs, its deferred redo jobs and its unsigned steps |
| | `GET /visits/:id/step-sets?panel=&next_step=` | Lists its sets. `next_step=closing` gives its open panels |
| | `GET /visits/:id/jobs?panel=&status=` | Lists its jobs |
| | `GET /accounts`, `/templates`, `/templates/:code`, `/visits?aircraft=`, `/jobs/:id` | Lists or shows those |

- A panel, an aircraft or a template's code is 1 to 40 capital letters, digits and hyphens. A template has up to 200 panels. A title has up to 200 characters, and a person's name up to 100. A reason has up to 1,000, not all white space, and a rejection may list up to 100 `jobs`.
- A query parameter that its route doesn't take gets 400, with an error that names it. Writes take none, and `/healthz` ignores its query.
- A write that's shown with no fields gets 400 unless its body is empty or `{}`, with only JSON's white space in or around the braces. The others get 400 for an unknown field.
- A panel gets 404 unless a job or a set of that aircraft names it, in any status and any visit. Templates don't count.
- A list has up to 100 `items`, or fewer with `?limit=`. Pass its `next` as `?after=` to get the rest.
- A write that's repeated with the same `Idempotency-Key` header within a day is done once, apart from replacing a token.
- A refusal is a 409 with an `error` and a `code`: `already_signed`, `out_of_order`, `panel_held`, `jobs_unfinished`, `own_work`, `panel_not_open`, `not_behind`, `redo_required`, `wrong_status`, `same_visit`, `other_aircraft`, `aircraft_spelling` or `name_taken`.

## Spelling an aircraft
- An aircraft's first visit gets `aircraft_spelling` if it differs only in hyphens from a known aircraft, as `GABCD` does from `G-ABCD`. The error gives the known spelling. Codes are otherwise compared exactly.
- **The first spelling stands,** even if it was the mistake. Neither another typo in an aircraft nor one in a template's panels is caught.
- If a database already has visits under two spellings, those stay separate aircraft, and both can have new visits.

## Rejections
- A set shows its `result` (`passed` or `rejected`), its `reason` and its `rework_of`, each null where it doesn't apply.
- A rejection gives the visit a *rework set* for the panel: its unopened set if it has one, or else a new one. That's never removed as needless, and can be rejected in turn. Other visits can't open the panel until it has passed.
- Whoever signed an opening, a closing or a job of the rejected sets can't pass or reject their rework. Whoever only rejected them can.
- Each listed job must have been finished behind the set, or behind a rejected set that led to it. It stays finished, and the visit gets a *redo job*: a planned copy that names it in `redo_of`. If it has one that's planned or deferred already, that's shared. A redo job can be deferred, resumed or moved, but not canceled.
- A rejection is `cleared` once its panel has passed and its `redo_jobs` are finished. The list also has its `step_set_id`, `visit_id`, `panel`, `reason`, `signed_by` and `signed_at`.

## Calling off a visit
- The reply is the visit, as `GET /visits/:id` then shows it, with `jobs_canceled`. The visit can be given jobs again.
- **Some work may be left, so read its `work_left`.** An opened panel keeps its closing and its inspection, and a rejected one keeps its rework set. A redo job stays planned, with its steps, or stays deferred. Either way it's counted.
- It's one transaction, and the aircraft's other writes wait for it. 1,500 jobs behind 300 panels take about half a second with 5 panels each, and 10 s with 200 each. Like any request, it has 30 s. If a visit is too large for that, cancel its jobs singly.

## What's proved, checked and tested
**The proofs stop at the SQL.** They cover what a route decides from the rows that it has read, and what it asks to have saved. It's only tested that its queries find the right rows, that just what it asks for is saved, and that its locks make others wait.

**Proved of every route,** including any that's added later (src/main.stet):
- A panel isn't closed while a planned job is behind its set. That leaves out deferred jobs, and other visits' jobs.
- A panel isn't opened if another set was found to hold it, which an opened set or a rework set does until it's inspected.
- Nobody passes or rejects a set if they signed its opening, its closing or one of its jobs, or those of a rejected set that led to it.
- A job is signed only while it's planned and each of its panels is open.
- A signature is in the caller's name. It replaces no other, and changes nothing else about the job or the set but for a rejection's reason.
- A finished or a canceled job is never changed, and a redo job is never canceled.
- An opened set is never removed, so it keeps its closing. Nor is a rework set.
- Only a mechanic or an inspector signs, and only an inspector passes or rejects.
- Only a planner writes templates, visits or the plan, except that an inspector's rejection adds steps and redo jobs.
- A route locks the aircraft before it changes a job or a step, and only then reads the jobs and sets that a signature or a cancellation depends on.
- A writer's role is read after their account has been locked.
- Nothing is written except by the functions that src/main.stet lists.

Those say what can't happen. What's allowed is **proved of the functions that decide** (src/steps.stet, src/job_status.stet and `signing.sign_job`). That the routes carry out these decisions is only tested.
- A set's steps can't be skipped, and its next step is refused only for a reason above.
- A planned job can be finished whenever its panels are open.
- A job can be canceled exactly when it's planned or deferred, and isn't a redo job.
- When a job leaves its sets, those chosen for removal are exactly the unopened ones that no job needs and that aren't rework.
- A new job is given its panel's unclosed set to share, whenever there is one.

**Proved of two routes,** whenever they succeed:
- A rejection has asked for its reason to be saved, for a set to be marked as its rework, and for a place in the list of rejections.
- A call-off has asked for each planned or deferred job that it found, apart from redo jobs, to be taken off its steps and canceled. It asks that for no other job.

**Checked by the database at every commit** (src/database.stet). That covers other programs' writes too, though not their signers' roles, their times or the order of their ids.
- Signed steps, signed jobs and canceled jobs aren't deleted or changed. A closing is in the same row as its opening.
- A signed job stays behind the sets that it was signed behind.
- No closed set has a planned job, and no inspector has signed the same set's other steps or its jobs.
- A planned or a finished job has a set for each of its panels, and for no other. A deferred or a canceled one has none. A visit has at most one unclosed set for a panel, and no unopened set without a job, unless it's rework.
- A set's steps are signed in order, and a job only while its panels are open. An aircraft's panel has one uninspected opening or rework set at a time.
- A job keeps its panels, and no job, set or visit changes aircraft.
- A set that's being rejected gets a rework set and a place in the list. Neither is deleted, and its reason and redo jobs don't change. Nobody inspects rework who worked on a set that led to it.
- No set is added already inspected, and a rejected panel's later sets aren't inspected ahead of its rework.
- No aircraft is renamed, or added if it differs from another only in hyphens.
- A redo job isn't canceled or deleted, and a job has at most one that's planned or deferred.

**Only tested,** besides what's named above:
- A request acts on the job or the set in its path, and takes the action that it names.
- Each job that a rejection lists gets or shares a redo job, and the rejection stays open until those are finished and its panel has passed.
- A call-off is saved whole or not at all, and leaves other visits alone.
- The replies are right, including which jobs are keeping a panel open and a visit's `work_left`.
- Sign-in finds the right account, reading needs a token, only the admin manages accounts, and tokens stay secret.
- Taking away a token or a role waits for that person's writes.
- Bad bodies, and query parameters that a route doesn't take, are refused and change nothing.
- An unknown panel gets 404, and an aircraft's second spelling gets `aircraft_spelling`, even in a race.
- A signature has the right time, and a retry is done once.

| Test | What it does |
|-|-|
| src/model.tests | Compares the server with a plain model after each request of three random days, with two aircraft and people who change roles |
| src/rejections.tests, src/redo.tests, src/follow_up.tests | Follow rejections through their rework and redo jobs, and upgrade a database from before them |
| src/call_off.tests | Calls off visits, including those with open panels, rework and redo jobs |
| src/unused_input.tests | Sends every route query parameters, and every write bodies, that it doesn't use |
| src/visits.tests | Tries random spellings of aircraft, and upgrades a database that has two of one |
| src/locks.tests | Holds an aircraft's lock and queues pairs of requests behind it. Both have to wait, and end as if they had been sent in turn |
| src/races.tests | Races people against each other, crashes the server and loses its replies |
| src/lost_access.tests | Takes a token or a role away during each kind of write. Nothing may be saved once the admin has been answered |
| src/access.tests | Tries every route in every role, and compares the hangar's tables before and after each kind of signature, and a call-off |
| src/accounts.tests | Looks for a token in the log, in what's sent to the database and in other people's replies |
| src/database.tests | Sends the database writes that break its rules |
| test/backup.py | Restores a dump that has inspected sets and two spellings of an aircraft |
| test/busy_hangar.py | Loads two real copies of the server at once, sends the largest rejection, and calls off 1,500 jobs |

"Own work" goes by account, so the admin has to give each person just one.
