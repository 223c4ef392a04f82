# Notes

## Open questions about the spec
- **Does a change of defects along the tunnel cut the other areas at that distance?** Here it cuts
  all of the job's areas there, all the way around the ring, as a change in the surface does.

## Rules that must always hold
1. A query gives me exactly the surface that meets my condition: nothing missing, nothing extra and
   nothing twice, in whole centimeters and clock sectors.
2. Repairing part of a defect leaves the rest of it open.
3. A repair never hides damage that was observed after it was done, in whatever order the two were
   sent.
4. Every job fits its closure, and a plan's jobs cover the surface to be repaired exactly once.
5. What I commit together, or record together, is saved whole or not at all. Once I'm told that it's
   saved, it's never lost or changed.
6. A job is done exactly when its repairs have been saved, in its plan's tunnel and with its own
   time. A saved job's areas and their defects never change, and nor does that time.
7. Recording a job closes only the defects that it lists, and only where it lists them.
8. Once a job is recorded, none of the damage that it was planned for is still open, unless its plan
   was saved before areas had defects.

## Other rules
- A plan closes no defect and reserves no surface until its jobs are recorded.
- A time is kept to the microsecond, and is listed in UTC with at least three decimal places.
- A time in a leap second is rejected.
- The same record may be committed twice. It's then listed twice, and counts twice toward the quota.
- A blank line isn't a command or a record, and is rejected like any other such line.
- A line that has no newline when the connection ends isn't run.
- A request is cut off if it pauses for a minute, or takes more than 10 minutes to arrive.
- A plan's jobs don't change when more records arrive, and two plans may cover the same surface.
- A plan is made from the records as they were when its turn began. What's committed while it's
  being worked out counts as committed after it.
- A plan that was saved before areas had defects keeps its areas, and lists and repairs all of the
  plan's defects on each. Its jobs never get `ERR early`.
- If several lines of a `RECORD` would get `missing`, `done` or `early`, the first of them decides.
- A job is recorded whole. To record part of one, commit a `REPAIR` for that part.
- A closure is rejected unless it has time to repair 1 cm of the whole ring.
