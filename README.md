# Shared hangar access tasks

An HTTP service, on Postgres, that merges the panel openings shared by maintenance jobs. Planners copy job templates into a visit, and the visit gets one *set* of steps for each panel: its opening, its closing and its inspection. As jobs are added, deferred, moved or canceled, needless sets are removed and fresh openings are added. Mechanics and inspectors sign the steps, and can ask which jobs are keeping a panel open.

NOTES.md has the rules, and the questions that SPEC.md leaves open.

## Running it
It needs Postgres 14 or later. Build it with `stet release`, and then:

    export ADMIN_TOKEN=$(openssl rand -hex 16)
    kit/bin/with-database out/main &

That serves http://127.0.0.1:8080 on a development database. In production, set `DATABASE_URL` and run `out/main` by itself, with `HOST`, `PORT` and `HOSTS` (the names that it answers to) as you need. It creates its own tables, and several copies can share a database. Each has 16 connections to it, unless you set `SQL_POOL`.

Once it's up, this plans two jobs behind one panel, opens it, and asks what's keeping it open:

    call() { curl -s -X "$2" "127.0.0.1:8080$3" -H "Authorization: Bearer $1" ${4:+--json "$4"}; echo; }
    call $ADMIN_TOKEN POST /accounts '{"name": "Pat", "role": "planner"}'
    call $ADMIN_TOKEN POST /accounts '{"name": "Mo", "role": "mechanic"}'
    pat=$(call $ADMIN_TOKEN POST /accounts/1/token | cut -d'"' -f4)
    mo=$(call $ADMIN_TOKEN POST /accounts/2/token | cut -d'"' -f4)

    call $pat PUT /templates/PUMP '{"title": "Replace the pump", "panels": ["191AL", "192AR"]}'
    call $pat PUT /templates/DUCT '{"title": "Check the duct", "panels": ["191AL"]}'
    call $pat POST /visits '{"aircraft": "G-ABCD", "title": "C check"}'
    call $pat POST /visits/1/jobs '{"template": "PUMP"}'
    call $pat POST /visits/1/jobs '{"template": "DUCT"}'

    call $mo GET /visits/1/step-sets          # two sets, since 191AL is shared
    call $mo POST /step-sets/1/opening
    call $mo GET /aircraft/G-ABCD/panels/191AL   # both jobs keep it open
    call $mo POST /step-sets/1/closing        # refused, with jobs_unfinished

## Routes
Each takes a bearer token, apart from `GET /healthz`, which doesn't ask the database. Anyone who's signed in may read everything.

| Who | Route | What it does |
|-|-|-|
| Admin | `POST /accounts` `{name, role}` | Adds a `planner`, a `mechanic` or an `inspector` |
| | `PATCH /accounts/:id` `{role}` | Changes their role |
| | `POST` or `DELETE /accounts/:id/token` | Replaces or revokes their token |
| Planner | `PUT /templates/:code` `{title, panels}` | Adds or revises a template |
| | `POST /visits` `{aircraft, title}` | Adds a visit |
| | `POST /visits/:id/jobs` `{template}` | Copies a template into the visit, as a `planned` job |
| | `POST /jobs/:id/defer`, `/resume` or `/cancel` | Makes the job `deferred`, `planned` again or `canceled` |
| | `POST /jobs/:id/move` `{visit_id}` | Plans it in another visit of the same aircraft |
| Mechanic or inspector | `POST /step-sets/:id/opening` or `/closing` | Signs that step |
| | `POST /jobs/:id/finish` | Signs the job as `finished`, while all of its panels are open |
| Inspector | `POST /step-sets/:id/inspection` | Signs the inspection |
| Anyone | `GET /aircraft/:aircraft/panels/:panel` | Says whether the panel is open, and which jobs keep it so |
| | `GET /visits/:id` | Counts the visit's unfinished jobs and unsigned steps |
| | `GET /visits/:id/step-sets?panel=&next_step=` | Lists its sets. `next_step=closing` gives its open panels |
| | `GET /visits/:id/jobs?panel=&status=` | Lists its jobs |
| | `GET /accounts`, `/templates`, `/templates/:code`, `/visits?aircraft=`, `/jobs/:id` | Lists or shows those |

- A panel, an aircraft or a template's code is 1 to 40 capital letters, digits and hyphens. A template has up to 200 panels. A title has up to 200 characters, and a person's name up to 100.
- A list has up to 100 `items`. Pass its `next` as `?after=` to get the rest.
- A write that's repeated with the same `Idempotency-Key` header within a day is done once, apart from replacing a token.
- A refusal is a 409 with an `error` and a `code`: `already_signed`, `out_of_order`, `panel_held`, `jobs_unfinished`, `own_work`, `panel_not_open`, `wrong_status`, `same_visit`, `other_aircraft` or `name_taken`.

## What's proved, checked and tested
**Proved of every route,** including any that's added later (the claims in src/main.stet). Each is about the rows that the route has read:
- A route changes a job or a step only after locking the aircraft that it found for that job, set or visit. It reads the job or the set again after the wait, and only then the other jobs and sets that a signature depends on.
- A panel isn't closed while a job behind it is unfinished, or opened while an earlier opening of it hasn't been inspected.
- Nobody inspects a set whose opening, closing or jobs they signed.
- A job is signed only while it's planned and each of its panels is open.
- A signature is in the caller's name. It replaces no other, and changes nothing else in its row.
- A finished or a canceled job is never changed, and an opened set is never removed, so it keeps its closing.
- Only a planner writes templates, visits or the plan, only a mechanic or an inspector signs, and only an inspector inspects. The role is looked up by the caller's account and token, after taking that account's lock.
- Nothing is written except by the functions that src/main.stet lists.

A server that refused everything would keep those. So it's also **proved of the decisions** in src/steps.stet, src/job_status.stet and `signing.sign_job` that:
- If a set's earlier steps were signed in order, no step can be skipped, and its next is refused only for the reasons above.
- A planned job can be finished whenever its panels are open, and a planned or a deferred one can be canceled.
- Of the sets that a job has left, exactly the unopened ones that no job needs are chosen for removal.
- The set that's chosen for a new job is an unclosed one for its own panel, whenever there is one.

**The proofs stop at the SQL.** They know which function was called with which values, and not which rows its statement reads, writes or locks. So it's only tested that a query finds all of a set's jobs, a job's sets or an account's role, that each function which writes keeps to its own rows, and that the locks make others wait. They take it that sign-in found the right account, and that a job, a set or a visit never changes aircraft, which the database checks. They don't cover the replies, or that a job's chosen sets are the ones that are saved for it.

**Checked by the database at every commit** (src/database.stet), whichever route or program writes:
- Signed steps, signed jobs and canceled jobs aren't deleted or changed. A closing is in the same row as its opening.
- A signed job stays behind the sets that it was signed behind.
- No closed set has an unfinished job, and no inspector has signed the same set's other steps or its jobs.
- A planned or a finished job has a set for each of its panels, and for no other. A deferred or a canceled one has none. A visit has at most one unclosed set for a panel, and no unopened set without a job.
- A set's steps are signed in order, and a job only while its panels are open. An aircraft's panel has one uninspected opening at a time.
- A job keeps its panels, and no job, set or visit changes aircraft.

**Only tested,** besides the SQL: who may call the other routes, that the admin waits for an account's writes, the answers to reads, a signature's time, retries, and that tokens stay secret.

| Test | What it does |
|-|-|
| src/model.tests | Compares the server with a plain model after each request of three random days, with two aircraft and people who change roles |
| src/locks.tests | Holds an aircraft's lock and queues pairs of requests behind it. Both have to wait, and end as if they had been sent in turn |
| src/races.tests | Races people against each other, crashes the server and loses its replies |
| src/lost_access.tests | Takes a token or a role away during each kind of write. Nothing may be saved once the admin has been answered |
| src/access.tests | Tries every route in every role, and compares the hangar's tables before and after each kind of signature |
| src/accounts.tests | Looks for a token in the log, in what's sent to the database and in other people's replies |
| src/database.tests | Sends the database writes that break its rules |
| test/busy_hangar.py | Loads two real copies of the server at once |

"Own work" goes by account, so the admin has to give each person just one.
