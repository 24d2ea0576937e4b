# Notes

## Open questions
There are none.

## Rules that must always hold
1. A panel that has been opened always has a closing task, even if every job behind it is canceled.
2. A panel can't be signed closed while a job needing it is unfinished.
3. A signed step, or a signed job, is never deleted or changed.
4. Nobody passes or rejects their own work, including work from before a rejection.
5. Every planned job has steps for each of its panels. A visit's jobs share one set for a panel, and an unsigned set that no job needs is removed, unless it's a rework set.
6. Work is signed in the order that it can be done: the opening, the jobs, the closing, and then the inspection.
7. Only planners plan, only mechanics and inspectors sign work, and only inspectors pass or reject it. The only work that an inspector adds is a rejection's rework set, and its redo jobs with their steps.
8. A signed job stays behind the sets that it was signed behind, since rule 4 goes by those.
9. A job keeps its panels, and no job, set or visit changes aircraft.
10. A token is shown once, to the admin, and is never stored or logged.
11. Once the admin is told that a token or a role has been taken away, nothing more is saved by it.
12. A rejected panel has rework left to sign until an inspection passes it, whatever happens to its jobs.
13. A rejection is never changed or deleted, and stays open until its panel has passed and its redo jobs are finished.
14. A redo job is never canceled, and a job has at most one unfinished redo job.
15. A write with a query parameter, or with a body that its route doesn't use, changes nothing.
16. A call-off takes effect all at once. If it's refused or fails, nothing changes.
17. Calling off a visit changes no job or step of another visit.
18. A visit's `work_left` is never all zeros while it has an unfinished redo job.
19. No aircraft is added that differs from another only in hyphens.
20. No set is added already inspected, even by an import.

## Other rules
- Canceling a job is final. To get the work back, copy its template again.
- Moving a deferred job makes it planned in its new visit.
- A template may be copied into a visit more than once, and each copy is its own job.
- Revising a template doesn't change the jobs that were copied from it, even when they're resumed or moved.
- A template's panels are kept sorted, and one that's listed twice counts once. It may have none.
- There's no catalog of panels or aircraft. A panel that a job names, but that has never been opened, is reported as not open. An aircraft with no visits gets 404.
- A signature has the server's time and the caller's account. A request can't name another signer.
- Accounts, templates, visits and jobs are never deleted, and two accounts can't have the same name.
- Changing someone's role or token waits for their writes that are under way, which go first. If that wait runs out of time, the admin gets an error and has to try again. A read that has begun may still be answered.
- The admin has no account, and the admin's token can neither plan nor sign.
- Where a body has to be empty or `{}`, it may have any content type. One of white space alone gets 400.
- A query parameter that its route doesn't take gets 400 even if it has no value. That comes after a 401, or a 403 on the admin's routes, but before any other 403 and before an idempotency key is looked at.
- A rejection's reason is kept as it was sent. Zero-width spaces count as white space, and a reason with a NUL gets 400.
- A rejection gets an inspection's refusals before `not_behind`. A `jobs` of null lists none.
- A job whose redo job is finished gets a new one if it's listed again, and a finished redo job can be listed itself. Canceling a finished one gets `wrong_status`, like any finished job.
- A cleared rejection stays cleared, even if its panel is rejected again or its redo job has to be redone.

### Settled by the owner
- The inspection comes after the closing. Every set has all three steps, and there's no "OK to close" step.
- An inspector's own work is the set's opening, its closing and any job that was signed behind it. For a rework set, it's also those of every rejected set that led to it. Rejecting isn't work.
- Earlier work counts only against a rework set, and not against an ordinary set that a redo job gets for another panel or in another visit.
- A repeated id counts toward a rejection's 100 jobs, so a list of 101 gets 400, whatever is in it.
- Every closing is inspected, even if a new job needs the panel. The fresh opening waits until it has been passed or rejected.
- A deferred or moved job isn't unfinished in the visit that it has left. It keeps none of its panels open, and gets steps again when it's resumed or arrives in another visit. A redo job keeps its rejections open wherever it is, and a deferred one still counts in its visit's `work_left`.
- Two visits of one aircraft can't work behind the same panel at once. The second opening waits until an inspection has passed the panel. If two visits wait for each other's panels, a planner moves or defers one of the jobs.
- Another visit's unfinished job doesn't keep a panel from being closed. It gets an opening of its own.
- The admin is shown each token, and is trusted not to sign for others.
- The admin makes sure that a person has just one account. Names are compared exactly, so "Mo", "mo" and "Mo " are three people, and a name may be a blank.
- One busy aircraft may slow the others. A write that waits for its aircraft holds a database connection, and once those run out, other requests wait too.
- After a call-off, an opened panel keeps its closing and its inspection, and a rejected panel keeps its rework set, even an unopened one.
- A call-off gets 200 even if the visit has an unfinished redo job. That stays as it was, with its steps if it's planned, and isn't in `jobs_canceled`.
- A visit has no largest size. One that's too large to call off in time has its jobs canceled singly.
