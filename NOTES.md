# Notes

## Open questions
There are none.

## Rules that must always hold
The first four are SPEC.md's promises, and src/main.stet lists its claims by these numbers. A job is *outstanding* while it's planned or deferred.

1. A panel that has been opened always has a closing task, even if every job behind it is canceled.
2. A panel can't be signed closed while a job needing it is unfinished, which means planned in the visit that opened it.
3. A signed step, a signed job or a rejection is never deleted or changed, and a signed job stays behind the sets that it was signed behind.
4. Nobody passes or rejects their own work, including work from before a rejection.
5. Every planned job has steps for each of its panels. A visit's jobs share one set for a panel, and an unsigned set that no job needs is removed, unless it's a rework set.
6. Work is signed in the order that it can be done: the opening, the jobs, the closing, the inspection, and only then the panel's next opening. No set is added already inspected, even by an import.
7. Only planners plan, only mechanics and inspectors sign work, and only inspectors pass or reject it. The only work that an inspector adds is a rejection's rework set, and its redo jobs with their steps.
8. Once the admin is told that a token or a role has been taken away, nothing more is saved by it.
9. A token is shown once, to the admin, and is never stored or logged.
10. A job keeps its panels, and no job, set or visit changes aircraft.
11. A rejected panel has rework left to sign until an inspection passes it, whatever happens to its jobs. The rejection stays open until then, and until its redo jobs are finished.
12. A redo job is never canceled, and a job has at most one that's outstanding. A visit that has one never shows a `work_left` of all zeros.
13. A call-off takes effect all at once or not at all, and changes no job or step of another visit.
14. A write with a query parameter, or with a body that its route doesn't use, changes nothing.
15. No aircraft is added that differs from another only in hyphens.

## Other rules
- A template may be copied into a visit more than once, and each copy is its own job. Revising the template doesn't change those, even when they're resumed or moved.
- A template's panels are kept sorted, and one that's listed twice counts once. It may have none.
- A panel that a job names, but that has never been opened, is reported as not open. An aircraft with no visits gets 404.
- A signature has the server's time.
- Accounts, templates, visits and jobs are never deleted.
- Changing someone's role or token waits for their writes that are under way, which go first. If that wait runs out of time, the admin gets an error and has to try again. A read that has begun may still be answered.
- The admin has no account, and the admin's token can neither plan nor sign.
- Where a body has to be empty or `{}`, it may have any content type. One of white space alone gets 400. That comes after a 403, but before a 404 for an id that doesn't exist.
- A query parameter that its route doesn't take gets 400 even if it has no value. That comes after a 401, or a 403 on the admin's routes, but before any other 403 and before an idempotency key is looked at.
- A rejection's reason is kept as it was sent. Zero-width spaces count as white space, and a reason with a NUL gets 400.
- A rejection gets an inspection's refusals before `not_behind`. A `jobs` of null lists none.
- A job whose redo job is finished gets a new one if it's listed again, and a finished redo job can be listed itself. Canceling a finished one gets `wrong_status`, like any finished job.
- A cleared rejection stays cleared, even if its panel is rejected again or its redo job has to be redone.

### Settled by the owner
- Every set has all three steps, even if a new job needs the panel before its inspection. There's no "OK to close" step.
- Earlier work counts only against a rework set, and not against an ordinary set that a redo job gets for another panel or in another visit.
- A repeated id counts toward a rejection's 100 jobs.
- A deferred or moved job keeps no panel open in the visit that it has left. It gets steps again when it's resumed or arrives in another visit, where it's planned even if it was deferred.
- Two visits of one aircraft each get their own set for a panel, and the second opening waits until an inspection has passed the first. If two visits wait for each other's panels, a planner moves or defers one of the jobs.
- The admin is trusted not to sign with other people's tokens.
- Two accounts can't have the same name. Names are compared exactly, so "Mo", "mo" and "Mo " are three people, and a name may be a blank.
- One busy aircraft may slow the others. A write that waits for its aircraft holds a database connection, and once those run out, other requests wait too.
