# Reviews

## 2027-01-08, of d5a6356 (after `RESIZE`)
**I found no bug in the program.** Some behavior could still hurt a user, and is listed below.

### Tried on the built server
- 217,000 random requests, with 475 restarts, against a separate model of each centimeter and
  sector. They mixed commits, withdrawals, resizes, queries, plans, `DONE` and `UNDO`, with many
  tied times. Every reply agreed.
- Odd times, numbers, names, line endings and conditions, the longest line, and a client that sends
  several requests and then closes its sending side.
- 30 kills and stops while clients committed and resized at once. No confirmed write was lost, and
  no commit was split. In 4,100 races of a `RESIZE` with a commit past its new end, just one won.
- Data files that were cut short, damaged, removed, replaced while in use or opened twice through a
  link, and the three sets of older data.
- A million records, 990,000 done jobs, 100 clients at once, one processor, short memory, and slow
  or idle clients. A million nested records with the longest names took up to 78 seconds and 840 MB
  to query, a little over README.md's figures.

### For the owner to decide
Worst first. The first two are places where README.md promises too much.

1. **README.md's backup holds no data if `data` is a link.** With `data -> ../vol` the server works,
   and `tar -czf backup.tar.gz data` succeeds, but archives only the link. I took `vol` away and
   followed the steps to restore, and there was no store to start from.
2. **A large write may get no `ERR down` when memory is short.** With `STET_MEMORY=128M`, after
   2.1 million records in three tunnels, each 50,000-line `COMMIT` had its connection reset. That's
   how the server library sheds load, and the commit wasn't saved. Commits of 1,000 lines went on
   until memory was full, and did get `ERR down`. Then even a query of 9,000 records was reset.
3. **After a crash, a data file that's cut short can go unnoticed.** I killed the server, and cut
   the last six lines from `state.1`, as a bad copy might. It started with no warning, and lacked
   two confirmed commits and a `RESIZE`. After SIGTERM, the store refuses such a file. So a copy of
   a crashed server's folder isn't checked as a backup is.
4. **A job past a shortened tunnel's end can't be recorded, even for the part inside.** Plan one job
   for cracks at 100-200 and 400-500, withdraw the second, and `RESIZE` to 300. `JOBS` says only
   `stale`, as it does of jobs that can be recorded, but `DONE` gets `ERR outside`. The work at
   100-200 has to be committed as a `REPAIR`, or planned again.
5. **A job stays `planned` when its work has been done.** Make two plans for one crack, and record
   one. The other's job is still `planned`, so a closure could be booked for nothing. A job from
   `lining=brick` also stays `planned` once that lining is withdrawn.
6. **A `COMMIT` that's sent again is saved twice,** as it might be after a lost reply. If it was a
   mistaken `REPAIR`, withdrawing one copy gets `OK 1`, and the other still hides the crack.
7. **Abandoned queries keep their turns.** I started two long queries of a million records, and hung
   up on both. The next large read from that address waited 30 seconds and got `ERR busy`.
8. **There's no sign-in,** so anyone who can connect can withdraw damage, resize a tunnel or close a
   plan. Nothing records who did, or what a tunnel's length used to be.
