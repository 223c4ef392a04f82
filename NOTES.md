# Notes

## Open questions about the spec
None.

## Rules that must always hold
1. A query gives me exactly the surface that meets my condition: nothing missing, nothing extra and
   nothing twice, in whole centimeters and clock sectors.
2. Repairing part of a defect leaves the rest of it open.
3. A repair never hides damage that was observed after it was done, in whatever order the two were
   sent.
4. Every job fits its closure, and a plan's jobs cover the surface to be repaired exactly once.
5. What I commit together, or record together, is saved whole or not at all. Once I'm told that it's
   saved, it's never lost or changed.
6. A saved job is done exactly when it has its own repairs, none of them withdrawn, in its plan's
   tunnel and with its own time. Only `UNDO` takes away that time. A saved job's areas and their
   defects never change.
7. Recording a job closes only the defects that it lists, and only where it lists them.
8. Once a job is recorded, none of the damage that it was planned for is still open, unless its plan
   was saved before areas had defects.
9. Every query and every new plan finds exactly what it would if the withdrawn records had never
   been committed.
10. The history loses nothing. A record's number and contents never change, and nor does its
    withdrawal.
11. Once a `RESIZE` gets `OK`, every later request goes by the new length, on any connection and
    after a restart.
12. Only `RESIZE` changes a length, and only that of the tunnel that it names. No tunnel is ever
    removed.
13. Following README.md's steps to restore gives me exactly what I backed up, or an error with my
    present data untouched.
14. A condition never gets an answer or a plan while it names a lining that its tunnel has no
    standing record of.
15. When a job is listed as `planned`, every defect that it lists is open everywhere that it lists
    it.

## Other rules
- A plan closes no defect and reserves no surface until its jobs are recorded.
- A time is kept to the microsecond, and is listed in UTC with at least three decimal places.
- A time in a leap second is rejected.
- The same record may be committed twice. It's then listed twice, and counts twice toward the quota.
- A blank line isn't a command or a record, and is rejected like any other such line.
- A line that has no newline when the connection ends isn't run.
- A request is cut off if it pauses for a minute, or takes more than 10 minutes to arrive.
- A plan's jobs don't change when more records arrive, and two plans may cover the same surface.
- A plan is made from the records as they were when its turn began. What's committed or withdrawn
  while it's being worked out counts as after it, so even the reply to `PLAN` may list a stale job.
  But it gets `ERR missing` if a lining that it names is withdrawn before it's saved.
- A missing lining is reported before `ERR busy`, `ERR nothing` and `ERR full`.
- A plan that was saved before areas had defects keeps its areas, and lists and repairs all of the
  plan's defects on each. Its jobs never get `ERR early`, and are stale even if it has one defect.
- If several lines of a `COMMIT` or a `RECORD` would get `missing`, `withdrawn`, `held`, `planned`,
  `done` or `early`, the first of them decides. A malformed line comes before any of those.
- In a `COMMIT`, `missing`, `withdrawn` and `held` come before `full`, `outside` and `future`,
  whatever the order of the lines.
- A repair that `UNDO` has withdrawn gets `ERR withdrawn`, and not `ERR held`.
- If a repair is one job's own, and also identical to a repair of a job that was recorded before
  `UNDO` existed, `ERR held` names the job whose own it is. That job can still be undone. If only
  such old jobs hold it, the error names the one in the lowest-numbered plan.
- A withdrawn crack or leak makes a job stale even if it was committed after the plan, even if
  another record shows the same damage, and even if the job was done at the time and is undone
  later.
- `WITHDRAW` and `UNDO` lines count toward the limit on a body's lines.
- A job is recorded whole. To record part of one, commit a `REPAIR` for that part.
- A job that isn't done doesn't stop a `RESIZE`. While it passes the tunnel's end, it's listed with
  all of its areas, and its `DONE` gets `ERR outside`.
- A request that waits for a turn goes by the length when its turn begins. One with a body goes by
  the length when it's saved, after its `END`.
- A closure is rejected unless it has time to repair 1 cm of the whole ring.
