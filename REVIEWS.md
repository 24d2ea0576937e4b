# Reviews

## 2027-01-07, at 648d9b8
**No bug was found in the service's answers.** I tried these on two real servers that shared a database:
- 22,000 random steps, compared with a fresh model of the spec, the tickets and NOTES.md. They included 619 rejections and 406 call-offs.
- 24 callers on one aircraft, retrying by key while a server was killed eight times. No job or signature was lost or doubled. A call-off that was cut short by a kill, or by a lost database connection, left its visit's work as it was.
- Every write as a stranger and in each role, a token revoked during writes, and odd text, ids, bodies, cursors and keys.
- 1,500 jobs from planning to inspection, and one panel rejected 300 times. Calling off 1,500 jobs took 0.4 s with 5 panels each, 12 s with 200 each, and 4 s behind 30,000 different panels.

A second pass, on one server, saw all four cases below again and found no bug either. It also raced a call-off against an opening 200 times: either the opening got 404, or the panel kept its closing and its inspection.

### For the owner to decide
Each of these was seen, and could hurt someone.
1. **Should `work_left` show a deferred redo job?** Reject a panel and list its job, defer the redo job, pass the rework set and call off the visit. `work_left` is all zeros, though the bad repair was never redone. The rejection is still listed as `open`.
2. **Should a panel that no job has ever named get 404?** While `191AL` is off, asking about `191-AL` gets 200 with `is_open` false, just as a closed panel does.
3. **Should a write refuse input that it doesn't use?** `POST /visits/:id/call-off?jobs=38` cancels all of the visit's jobs for good, though that list in a body gets 400. `POST /jobs/:id/resume` with another visit's `{"visit_id": 41}` gets 200, and plans the job in its old visit.
4. **Should the database check a set that's inserted already signed?** No route inserts one, but an import could. By plain SQL, I rejected a set and inserted its rework set as passed by the person who had done the rejected work. I also inserted a rejected set with no rework, and no place in the list. Both were saved. README.md promised to refuse the first from any program, and now names the gap.

Two more behave as the owner has settled. An inspector whose job was rejected can pass the ordinary set that its redo job gets, if that's deferred until the rework has passed. And with 40 writes waiting for the 12 s call-off, a read of another aircraft took 11 s.

### What's called proved
A scratch copy with all of these slips still passed `stet prove`, so README.md now says that the proofs leave them out:
- The closing route signed an opening, the rejection route took another set, and every finish was refused.
- A rejection's signature and reason weren't saved, and it listed no redo jobs.
- A call-off deferred its jobs in place of canceling them.
- A new job got no steps, and needless sets weren't removed.

## 2027-01-08, at eb9ea71
**No bug was found that matters to a user.** I looked where the review above didn't, on real servers:
- **Upgrades.** I filled a database with the first finished build, and another with the last before rejections, and started two of today's servers on each at once. Signatures, keys and own work carried over, and the old builds wouldn't start again. A dump and restore changed nothing.
- **Years of history.** With 500 old visits and 750,000 jobs, a 1,500-job check was about as fast as on an empty database, and its call-off took 0.6 s. Stale table statistics didn't slow it either.
- **Many aircraft.** Twelve were worked at once on two servers, with no error or deadlock. Three 10 s call-offs at once held up another aircraft's writes by 0.2 s at most.
- **A database with other defaults:** repeatable read, another time zone and date style, and a sort order that ignores hyphens. 200 races of a closing against a new job ended rightly. No list lost or repeated an item, even while its sets were signed or removed between pages.
- **A server frozen during a call-off.** A retry on the other server was done once, within 7 s, and the first changed nothing when it woke.
- **Bodies that were cut short, chunked, compressed or sent as forms,** and misspelled or doubled fields. None signed or canceled anything, or lost a rejection's jobs. A key that was repeated after a change of role or token, or by 30 requests at once, acted once.
- **The largest rejection,** of 100 jobs behind 19,901 different panels, which took 6 s.
- **Thirteen plain SQL writes that break the rules,** including `truncate` and upserts. All were refused.

One harmless slip: a body of `{`, a form feed and `}` signs a step or calls off a visit. NOTES.md allows only JSON's white space there, so it should get 400.

### For the owner to decide
These follow the four above, which are still open. Each was seen.

5. **Should `GABCD` and `G-ABCD` be one aircraft?** Add a visit under each spelling, with a job behind `191AL`, and open that panel in `G-ABCD`. Asking about it under `GABCD` gets 200 with `is_open` false, and the second visit can open it too, with no `panel_held`. The mistyped visit can't be corrected, and moving its job gets `other_aircraft`. NOTES.md says that there's no catalog of aircraft.
6. **Should README.md say what to do after restoring a backup?** Dump the database, revoke a mechanic's token and restore the dump. That token, which had got 401, then finished a job in the mechanic's name. Nothing tells the admin to repeat later revocations.
7. **Does a visit need a largest size?** One with 6,000 jobs of 200 panels each can be planned, but not called off. Both tries got 503 "it may have been done" after 31 s, and changed nothing. That's four times the jobs of the ticket's heavy check, each with the most panels allowed. README.md names the 30 s limit.
