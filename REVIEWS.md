# Reviews

## 2027-01-07, at 648d9b8
**No bug was found in the service's answers.** I tried these on two real servers that shared a database:
- 22,000 random steps, compared with a fresh model of the spec, the tickets and NOTES.md. They included 619 rejections and 406 call-offs.
- 24 callers on one aircraft, retrying by key while a server was killed eight times. No job or signature was lost or doubled. A call-off that was cut short by a kill, or by a lost database connection, left its visit's work as it was.
- Every write as a stranger and in each role, a token revoked during writes, and odd text, ids, bodies, cursors and keys.
- 1,500 jobs from planning to inspection, and one panel rejected 300 times. Calling off 1,500 jobs took 0.4 s with 5 panels each, 12 s with 200 each, and 4 s behind 30,000 different panels.

A second pass, on one server, saw all four cases below again and found no bug either. It also raced a call-off against an opening 200 times: either the opening got 404, or the panel kept its closing and its inspection.

### For the owner to decide
Each of these was seen, and could hurt someone.
1. **Should `work_left` show a deferred redo job?** Reject a panel and list its job, defer the redo job, pass the rework set and call off the visit. `work_left` is all zeros, though the bad repair was never redone. The rejection is still listed as `open`.
2. **Should a panel that no job has ever named get 404?** While `191AL` is off, asking about `191-AL` gets 200 with `is_open` false, just as a closed panel does.
3. **Should a write refuse input that it doesn't use?** `POST /visits/:id/call-off?jobs=38` cancels all of the visit's jobs for good, though that list in a body gets 400. `POST /jobs/:id/resume` with another visit's `{"visit_id": 41}` gets 200, and plans the job in its old visit.
4. **Should the database check a set that's inserted already signed?** No route inserts one, but an import could. By plain SQL, I rejected a set and inserted its rework set as passed by the person who had done the rejected work. I also inserted a rejected set with no rework, and no place in the list. Both were saved. README.md promised to refuse the first from any program, and now names the gap.

Two more behave as the owner has settled. An inspector whose job was rejected can pass the ordinary set that its redo job gets, if that's deferred until the rework has passed. And with 40 writes waiting for the 12 s call-off, a read of another aircraft took 11 s.

### What's called proved
A scratch copy with all of these slips still passed `stet prove`, so README.md now says that the proofs leave them out:
- The closing route signed an opening, the rejection route took another set, and every finish was refused.
- A rejection's signature and reason weren't saved, and it listed no redo jobs.
- A call-off deferred its jobs in place of canceling them.
- A new job got no steps, and needless sets weren't removed.
