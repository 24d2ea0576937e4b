# Notes

## Open questions
SPEC.md is silent on these. Each has the answer that the program gives today.

- **Does the inspection come before the closing or after it?** After, in the order that SPEC.md lists the steps. Every set has all three steps. There's no "OK to close" step.
- **What counts as an inspector's own work?** The set's opening, its closing, and any job that was signed behind that opening. That's the strictest reading, so a hangar's only inspector shouldn't sign work.
- **A panel is closed but not yet inspected, and a new job needs it. Is that inspection needless?** No. Every closing is inspected, and the fresh opening waits until it has been.
- **Does a deferred or moved job count as unfinished?** Not in the visit that it has left. It no longer keeps that visit's panels open, and it gets steps again when it's resumed or arrives in another visit.
- **Can two visits of one aircraft work behind the same panel at once?** No. Each has its own steps, and the second opening waits until the first set has been inspected. If two visits wait for each other's panels, a planner moves or defers one of the jobs.
- **Does another visit's unfinished job keep a panel from being closed?** No, it gets an opening of its own. Otherwise a job in next year's visit would keep the panel open until then.
- **Is the admin trusted not to sign for others?** Yes. The admin is shown each token, so could open and close a panel as one person and inspect it as another. The alternative is that people set their own secret, or sign in through another service.
- **Who makes sure that a person has just one account?** The admin. Someone with two can inspect their own work, and names are compared exactly, so "Mo", "mo" and "Mo " are three people. A name may even be a blank. The alternative is a unique license or staff number on each account.
- **May one busy aircraft slow the others?** Yes. A write that waits for its aircraft holds one of the server's database connections, and once those run out, other requests wait too. The alternative is to cap each aircraft's queue, and refuse the writes beyond it.

## Rules that must always hold
1. A panel that has been opened always has a closing task, even if every job behind it is canceled.
2. A panel can't be signed closed while a job needing it is unfinished.
3. A signed step, or a signed job, is never deleted or changed.
4. Nobody inspects their own work.
5. Every planned job has steps for each of its panels. A visit's jobs share one set for a panel, and an unsigned set that no job needs is removed.
6. Work is signed in the order that it can be done: the opening, the jobs, the closing, and then the inspection.
7. Only planners plan, only mechanics and inspectors sign work, and only inspectors inspect.
8. A signed job stays behind the sets that it was signed behind, since rule 4 goes by those.
9. A job keeps its panels, and no job, set or visit changes aircraft.
10. A token is shown once, to the admin, and is never stored or logged.
11. Once the admin is told that a token or a role has been taken away, nothing more is saved by it.

## Other rules
- Canceling a job is final. To get the work back, copy its template again.
- Moving a deferred job makes it planned in its new visit.
- A template may be copied into a visit more than once, and each copy is its own job.
- Revising a template doesn't change the jobs that were copied from it, even when they're resumed or moved.
- A template's panels are kept sorted, and one that's listed twice counts once. It may have none.
- There's no catalog of panels or aircraft. A panel that has never been opened is reported as not open, and an aircraft with no visits gets 404.
- A signature has the server's time and the caller's account. A request can't name another signer.
- Accounts, templates, visits and jobs are never deleted, and two accounts can't have the same name.
- Changing someone's role or token waits for their writes that are under way, which go first. If that wait runs out of time, the admin gets an error and has to try again. A read that has begun may still be answered.
- The admin has no account, and the admin's token can neither plan nor sign.
