# Reviews

## 2027-01-08, of d5a6356 (after `RESIZE`)
**I found no bug in the program.** Some behavior could still hurt a user, and is listed below.

### Tried on the built server
- 217,000 random requests, with 475 restarts, against a separate model of each centimeter and
  sector. They mixed commits, withdrawals, resizes, queries, plans, `DONE` and `UNDO`, with many
  tied times. Every reply agreed.
- Odd times, numbers, names, line endings and conditions, the longest line, and a client that sends
  several requests and then closes its sending side.
- 30 kills and stops while clients committed and resized at once. No confirmed write was lost, and
  no commit was split. In 4,100 races of a `RESIZE` with a commit past its new end, just one won.
- Data files that were cut short, damaged, removed, replaced while in use or opened twice through a
  link, and the three sets of older data.
- A million records, 990,000 done jobs, 100 clients at once, one processor, short memory, and slow
  or idle clients. A million nested records with the longest names took up to 78 seconds and 840 MB
  to query, a little over README.md's figures.

### For the owner to decide
Worst first. The first two are places where README.md promises too much.

1. **README.md's backup holds no data if `data` is a link.** With `data -> ../vol` the server works,
   and `tar -czf backup.tar.gz data` succeeds, but archives only the link. I took `vol` away and
   followed the steps to restore, and there was no store to start from.
2. **A large write may get no `ERR down` when memory is short.** With `STET_MEMORY=128M`, after
   2.1 million records in three tunnels, each 50,000-line `COMMIT` had its connection reset. That's
   how the server library sheds load, and the commit wasn't saved. Commits of 1,000 lines went on
   until memory was full, and did get `ERR down`. Then even a query of 9,000 records was reset.
3. **After a crash, a data file that's cut short can go unnoticed.** I killed the server, and cut
   the last six lines from `state.1`, as a bad copy might. It started with no warning, and lacked
   two confirmed commits and a `RESIZE`. After SIGTERM, the store refuses such a file. So a copy of
   a crashed server's folder isn't checked as a backup is.
4. **A job past a shortened tunnel's end can't be recorded, even for the part inside.** Plan one job
   for cracks at 100-200 and 400-500, withdraw the second, and `RESIZE` to 300. `JOBS` says only
   `stale`, as it does of jobs that can be recorded, but `DONE` gets `ERR outside`. The work at
   100-200 has to be committed as a `REPAIR`, or planned again.
5. **A job stays `planned` when its work has been done.** Make two plans for one crack, and record
   one. The other's job is still `planned`, so a closure could be booked for nothing. A job from
   `lining=brick` also stays `planned` once that lining is withdrawn.
6. **A `COMMIT` that's sent again is saved twice,** as it might be after a lost reply. If it was a
   mistaken `REPAIR`, withdrawing one copy gets `OK 1`, and the other still hides the crack.
7. **Abandoned queries keep their turns.** I started two long queries of a million records, and hung
   up on both. The next large read from that address waited 30 seconds and got `ERR busy`.
8. **There's no sign-in,** so anyone who can connect can withdraw damage, resize a tunnel or close a
   plan. Nothing records who did, or what a tunnel's length used to be.

## 2027-01-08, of f26dc65 (a second look at the same code)
**I found no bug in the program.** I looked where the review above didn't. Its points are still open.

### Tried on the built server
- 50,000 requests from eight clients at once, which recorded and undid the same four jobs, queried
  them, and made and closed large plans. Meanwhile there were 30 kills, 30 handovers by
  `STET_TAKE_OVER`, and many rewrites of the log. Every confirmed `DONE` and `UNDO` was saved once
  and whole, no refused one was saved, and no plan's number was given twice.
- Writes that the disk refused, by a limit on file size. They got `ERR down`, left nothing behind,
  and worked again once the limit was lifted.
- Real builds from before `WITHDRAW` and before `RESIZE`: upgrading after a kill, and going back and
  forth with seven sets of data. The older build refused just the data that README.md says it would.
- Names such as `all`, `-` and `00`, and times from the year 0 on, through plans, withdrawals and a
  kill. A data folder with other files and another store inside it. Signals during long requests.
- 1,000 of the largest plans, which took 2 GB of memory and 3.5 GB of disk, and 25 seconds to start
  with. With `STET_MEMORY=256M`, a store that was full of plans still restarted and closed them.
- Small requests beside three large ones took at most 0.12 seconds, and beside 500 queries of 10,000
  records, about 6. The limits of a minute's pause and a 10-minute turn held on the real clock.

I didn't try setting the machine's clock back, or a real power cut.

### For the owner to decide
Worst first. Most follow from rules in README.md or NOTES.md.

1. **A plan from before areas had defects can still close a leak that it never found.** On a copy of
   test/old-data, commit `LEAK 100-150 1-2` for 2026-03-15, where only a crack was on record. Record
   job 1 for 04-01, and `wet` finds nothing there. Recorded for 02-01 instead, the job is `done`
   with all of its damage open. Neither `PLANS` nor `JOBS` shows which plans are that old.
2. **After a restore, records' numbers are used again.** README.md warns only of plans' numbers.
   Entry 1 was a leak that the backup lacked. After the restore a new crack took that number, and
   `WITHDRAW 1 typo`, meant for the leak, got `OK 1` and withdrew the crack.
3. **A misspelled lining reads as no damage.** In a cracked brick tunnel, `cracked and lining=brik`
   gets `OK 0 0`, though no record has that name.
4. **An `UNDO` that's sent again takes back the correction.** Send `UNDO 1 typo`, then `DONE 1` with
   the right date, then the same `UNDO`, as after a lost reply. It gets `OK 1`, and reopens the crack.
5. **A full tunnel stays full, and a job that's undone there can't be recorded again.** `UNDO` gets
   `OK`, and then its `DONE` gets `ERR full`, as does a new leak. Corrections use up the million too:
   redating a plan of 50,000 areas 18 times filled a tunnel that had 50,000 cracks.
6. **Correcting a crack's date doesn't free its job.** Plan for a crack that's mistyped as 12-01,
   and correct it to 01-12. The true `DONE` of 04-01 gets `ERR early`, citing the withdrawn date. The
   work has to be planned again, or committed as a `REPAIR`.
7. **README.md's steps to restore work only twice in one folder.** The second time, `data` goes into
   `data.old/data`. The third time, `mv` prints an error, nothing is unpacked, and the next line
   starts the server on the data that was to be replaced.
8. **README.md's limits leave out connections.** With `STET_MEMORY=1G`, 64 clients that had each
   made a request and stayed connected left the next with `ERR busy`. They may idle for 30 minutes.
