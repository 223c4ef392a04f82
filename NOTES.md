# Notes

## Rules that must always hold
1. A query gives me exactly the surface that meets my condition: nothing missing, nothing extra and
   nothing twice, in whole centimeters and clock sectors.
2. Every query and every new plan finds exactly what it would if the withdrawn records had never
   been committed.
3. A condition never gets an answer or a plan while it names a lining that its tunnel has no
   standing record of.
4. Repairing part of a defect leaves the rest of it open.
5. A repair never hides damage that was observed after it was done, in whatever order the two were
   sent.
6. Every job fits its closure, and a plan's jobs cover the surface to be repaired exactly once.
7. A saved job's areas and their defects never change, whatever records arrive.
8. When a job is listed as `planned`, every defect that it lists is open everywhere that it lists
   it.
9. Recording a job closes only the defects that it lists, and only where it lists them. It leaves
   none of the damage that it was planned for open, unless its plan was saved before areas had
   defects.
10. A saved job is done exactly when it has its own repairs, none of them withdrawn, in its plan's
    tunnel and with its own time. Only `UNDO` takes away that time.
11. What I commit together, or record together, is saved whole or not at all. Once I'm told that
    it's saved, it's never lost or changed. So the history keeps every record, and its number,
    contents and withdrawal never change.
12. Only `RESIZE` changes a length, and only that of the tunnel that it names. Once it gets `OK`,
    every later request goes by the new length, on any connection and after a restart.
13. No tunnel is ever removed.
14. Following README.md's steps to restore gives me exactly what I backed up, or an error with my
    present data untouched.

## Other rules
- A blank line isn't a command or a record, and is rejected like any other such line.
- A line that has no newline when the connection ends isn't run.
- A request is cut off if it pauses for a minute, or takes more than 10 minutes to arrive.
- A `COMMIT` or a `RECORD` may have no lines, and then gets `OK 0`.
- A time is kept to the microsecond, and is listed in UTC with at least three decimal places. One in
  a leap second is rejected.
- When several errors apply, the earliest check decides. In a `COMMIT` or a `RECORD`, a malformed
  line comes first, and then the first line that would get `missing`, `withdrawn`, `held`,
  `planned`, `done` or `early`. A full tunnel, `outside` and `future` come after those, whatever the
  order of the lines. In a `QUERY` or a `PLAN`, a missing lining comes before `busy`, `nothing` and
  `full`.
- A request that waits for a turn goes by the length and the records when its turn begins. One with
  a body goes by the length when it's saved, after its `END`.
- What's committed or withdrawn while a plan is being worked out counts as after it, so even the
  reply to `PLAN` may list a stale job. But it gets `ERR missing` if a lining that it names is
  withdrawn before it's saved.
- A closure is rejected unless it has time to repair 1 cm of the whole ring.
- A plan closes no defect until its jobs are recorded. It reserves no surface, so two plans may
  cover the same.
- A job is recorded whole. To record part of one, commit a `REPAIR` for that part.
- A withdrawn crack or leak makes a job stale even if it was committed after the plan, even if
  another record shows the same damage, and even if the job was done at the time and is undone
  later.
- A job that isn't done doesn't stop a `RESIZE`. While it passes the tunnel's end, it's listed with
  all of its areas, and its `DONE` gets `ERR outside`.
- A repair that `UNDO` has withdrawn gets `ERR withdrawn`, and not `ERR held`.
- If a repair is one job's own, and also identical to a repair of a job that was recorded before
  `UNDO` existed, `ERR held` names the job whose own it is. That job can still be undone. If only
  such old jobs hold it, the error names the one in the lowest-numbered plan.
