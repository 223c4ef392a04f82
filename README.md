# Tunnel Condition Overlay

This is a server for the people who inspect and repair tunnels. It keeps track of the damage in each
tunnel's lining, and plans the repairs so that each job fits one night's closure.

Inspectors send it the cracks and leaks that they find, along with lining types and past repairs. A
planner asks it where a condition holds, such as wet and cracked, and has it group those areas into
jobs. When a crew has done a job, you record it, and that damage no longer shows as open. A mistake
can be taken back, and the history keeps both it and its correction.

The compiler proves the main rules for every input. A query finds exactly the surface that matches,
a partial repair leaves the rest open, a repair never hides later damage, and every job fits its
closure. Reading requests, writing replies, surviving a crash and restoring a backup are only
tested. [What's proved, and what isn't](#whats-proved-and-what-isnt) has the whole list.

## A first session
Build the server, from the top of this project.

    stet build

Then start it, and wait until it prints `listening on`. This gives it a new temporary folder, so it
warns that it has no data and no backup. For real work, use `--data data` to keep what you save.

    tmp/main --listen 127.0.0.1:7400 --data "$(mktemp -d)"

There's no sign-in or encryption, so listen only where every caller is trusted.

Any program that sends lines of text over TCP can be a client, and this example uses Bash. Open Bash
in a second terminal, and paste this function. It sends each argument as a line, and prints the
reply.

    send() (
      exec 3<>/dev/tcp/127.0.0.1/7400
      printf '%s\n' "$@" >&3
      sed -E '/^(OK|ERR)/q' <&3
    )

Now paste each `send` below, and you'll get the reply that's shown after it. First add a tunnel
that's 1,200 m long, and commit what's known of it. Distances are in centimeters from the portal,
and positions around the arch are hours on a clock. So this crack runs from 10 m to 16 m, between 10
and 2 o'clock.

    send 'TUNNEL north 120000'
    send 'COMMIT north' \
      'LINING 0-120000 all 1998-06-01T00:00:00Z brick' \
      'CRACK 1000-1600 10-2 2026-03-02T01:00:00Z' \
      'LEAK 1200-2000 11-4 2026-03-02T01:10:00Z' \
      'REPAIR 1300-1350 12-1 2026-03-09T03:00:00Z crack,leak' \
      END

The server confirms the tunnel, and then the four records.

    OK
    OK 4

Ask where it's both wet and cracked, along all of its length and all the way around.

    send 'QUERY north all all wet and cracked'

There are four areas, which leave out the repaired patch. Their surface is 1,150, where one
centimeter of one hour's sector counts as 1.

    AREA 1200-1300 11-2
    AREA 1300-1350 1-2
    AREA 1300-1350 11-12
    AREA 1350-1600 11-2
    OK 4 1150

Plan their repair. Here a closure lasts 240 minutes, of which 60 go to setting up, and the crew
repairs a surface of 5 each minute. A job can be 20 m long, with gaps of up to 3 m.

    send 'PLAN north all all crack,leak closure=240 setup=60 rate=5 reach=2000 gap=300 wet and cracked'

That saves plan 1, which has two jobs. The first takes 140 minutes, and the second takes 210.

    JOB 1 1200-1350 400 140 planned
    AREA 1200-1300 11-2 crack,leak
    AREA 1300-1350 1-2 crack,leak
    AREA 1300-1350 11-12 crack,leak
    JOB 2 1350-1600 750 210 planned
    AREA 1350-1600 11-2 crack,leak
    OK 1 2

Once the work is done, record each of plan 1's jobs with its time, and ask what's still cracked.

    send 'RECORD 1' 'DONE 1 2026-04-06T03:30:00Z' 'DONE 2 2026-04-07T04:00:00Z' END
    send 'QUERY north all all cracked'

Four repairs are saved, and only the dry part of the crack is left.

    OK 4
    AREA 1000-1200 10-2
    AREA 1200-1600 10-11
    OK 2 1200

To stop the server, press Ctrl-C in its terminal.

## The protocol
A reply is any number of listed lines, and then one that starts with `OK` or `ERR`. If the
connection ends before that line, the list is incomplete, and a write may or may not have been
saved. It may also still be on its way to disk, and show up a moment later.

After a lost reply, look at `HISTORY` or `JOBS` before you send a write again. A repeated `COMMIT`
saves its records twice, so they're listed twice and count twice toward the limit. A repeated `UNDO`
takes back a later `DONE`.

| Request | Lists | Ends with |
|-|-|-|
| `TUNNEL name length` | | `OK` |
| `RESIZE tunnel length` | | `OK` |
| `TUNNELS` | `TUNNEL name length` | `OK count` |
| `COMMIT tunnel`, then records and `WITHDRAW number reason` lines, then `END` | | `OK count` |
| `RECORDS tunnel span` | the records that overlap it and aren't withdrawn, in the order committed | `OK count` |
| `HISTORY tunnel span` | `ENTRY number record`, for every record that overlaps it | `OK count` |
| `QUERY tunnel span arc condition` | `AREA span arc`, from the portal on | `OK count surface` |
| `PLAN tunnel span arc defects settings condition` | the new plan, as `JOBS` does | `OK plan jobs` |
| `PLANS` | `PLAN plan tunnel defects` | `OK count` |
| `JOBS plan` | `JOB job span surface minutes status`, each with its `AREA span arc defects` lines | `OK plan jobs` |
| `RECORD plan`, then `DONE job time` and `UNDO job reason` lines, then `END` | | `OK count` |
| `CLOSE plan`, which forgets it and keeps its repairs | | `OK` |

- A **record** is `CRACK span arc time`, `LEAK span arc time`, `REPAIR span arc time defects` or
  `LINING span arc time name`. **Defects** are `crack`, `leak` or `crack,leak`.
- A **span** is `start-end` in centimeters from the portal, and doesn't include its end. Except in a
  record, `all` is the whole tunnel.
- An **arc** runs clockwise between two hours, looking away from the portal. `10-2` is the four
  sectors over the crown, and `all` is the whole ring.
- **Surface** is in sector-centimeters, so 1 cm of the whole ring is 12.
- A **time** is RFC 3339. It's when the thing was observed or done, and can't be in the future.
- A **name**, or a **reason**, has 1 to 64 of `a-z`, `0-9` and `-`.

A **condition** joins these terms with `not`, `and`, `or` and parentheses.

| Term | Holds where |
|-|-|
| `cracked`, `wet` | a crack, or a leak, was observed, and no repair for it was done later |
| `unrepaired` | it's cracked or wet |
| `ever-cracked`, `ever-wet`, `ever-repaired` | there's such a record, from any time |
| `lining=name` | that's the latest lining, or of several with that time, the last committed |

If a condition names a lining that none of its tunnel's records has, leaving out withdrawn ones, the
`QUERY` or `PLAN` gets `ERR missing` with the first such name. A record anywhere in the tunnel will
do, even under a later lining. A malformed request, an unknown tunnel and `ERR outside` come first.

A plan takes the matching surface that has one of its defects open. It fills jobs in order from the
portal, and splits a uniform stretch between nights only if it's too much for one. A job's status is
`planned`, `stale` or `done time`. The five **settings** are all required.

| Setting | Is |
|-|-|
| `closure=N` | the minutes for which the tunnel is closed |
| `setup=N` | the minutes that a job takes apart from repairing |
| `rate=N` | the surface that a crew repairs in a minute |
| `reach=N` | the longest job, in centimeters |
| `gap=N` | the longest stretch inside a job with nothing to repair, in centimeters |

Each of a job's areas lists those of the plan's defects that were open on all of it when the plan
was made, so areas are also cut wherever those change. They're listed from the portal on, and then
by their first hour, with 12 before 1. A change of defects cuts the job's areas all the way around
the ring. `RECORD` adds one `REPAIR` for each area, for its defects alone.

A job is planned for the damage that was then on record, of a defect that it lists, in a place where
it lists it. If a `DONE` time isn't later than all of that damage, the whole `RECORD` gets
`ERR early`, with the job's number and the time of its latest damage. Damage that was committed
after the plan was made never causes that. A `REPAIR` in a `COMMIT` may have any past time.

A job whose damage was redated, by withdrawing it and committing it with another time, still gets
`ERR early` by the old date. That work has to be planned again.

An error is `ERR reason detail`, and changes nothing unless its reason is `unsure`. That and `down`
mean that the store failed, `long` is for a long line, and src/rejection.stet explains the rest. The
server closes the connection after `unknown` or `long`, and after 30 idle minutes.

## Correcting a mistake
A tunnel's records are numbered from 1 in the order saved, including those that `RECORD` adds. To
take one back, first find its number. This carries on from the first session.

    send 'HISTORY north 1340-1350'

Each record that reaches that stretch is listed after its number.

    ENTRY 1 LINING 0-120000 all 1998-06-01T00:00:00.000Z brick
    ENTRY 2 CRACK 1000-1600 10-2 2026-03-02T01:00:00.000Z
    ENTRY 3 LEAK 1200-2000 11-4 2026-03-02T01:10:00.000Z
    ENTRY 4 REPAIR 1300-1350 12-1 2026-03-09T03:00:00.000Z crack,leak
    ENTRY 6 REPAIR 1300-1350 1-2 2026-04-06T03:30:00.000Z crack,leak
    ENTRY 7 REPAIR 1300-1350 11-12 2026-04-06T03:30:00.000Z crack,leak
    OK 6

Then withdraw it, in the same `COMMIT` as any correction.

    send 'COMMIT north' 'WITHDRAW 4 typo' 'REPAIR 1300-1330 12-1 2026-03-09T03:00:00Z crack,leak' END

The reply counts both lines.

    OK 2

A withdrawn record counts for nothing in `RECORDS`, `QUERY` or a new plan, even in the `ever-`
terms. It stays in `HISTORY`, where its entry ends with the server's time of the withdrawal and the
reason, as in `withdrawn 2026-04-08T09:15:02.417Z typo`.

`UNDO` withdraws a job's own repairs and no others, and the job is then no longer done. To correct a
job's date, follow it with a `DONE`, in the same `RECORD` or another. For both commands, the count
after `OK` is the records added plus those withdrawn.

| Error | For a `WITHDRAW` of | For an `UNDO` of |
|-|-|-|
| `missing` | a number that wasn't in use before this `COMMIT` | an unknown job |
| `withdrawn` | a record that's withdrawn already, or named twice | |
| `planned` | | a job that wasn't done before this `RECORD`, or is named twice |
| `held` | a repair that `RECORD` added, until its plan is closed | |

## Stale jobs
A job that isn't done is `stale` for either of these reasons. Don't book a closure for it until you
know which. It keeps its areas, and is recorded, refused or undone like any other job.

| It's stale | What to do |
|-|-|
| While a defect that it lists isn't open in some place where it lists it, as when another plan's job has repaired it. It's `planned` again once they're all open. | `QUERY` its areas to see what's left, and plan that again. If the repair was a mistake, `UNDO` or `WITHDRAW` it. |
| For good, once a crack or leak is withdrawn after its plan was made, and overlaps a place where it lists that defect. | Find the withdrawal in the `HISTORY` of its span, and plan again from the corrected records. |

## Correcting a length
`RESIZE` moves a tunnel's far end, to any length that `TUNNEL` would take. From then on `all` runs
to the new end, and a span that passes it gets `ERR outside`. Records and plans stay as they are, so
commit the lining of a new part yourself.

If a record that isn't withdrawn would pass the new end, `RESIZE` gets `ERR outside` and names one.
`HISTORY` of the part to be cut off lists them all. Withdraw or correct them first, as this does.

    send 'RESIZE north 12000'
    send 'COMMIT north' 'WITHDRAW 1 extra-zero' 'LINING 0-12000 all 1998-06-01T00:00:00Z brick' END
    send 'RESIZE north 12000'

The first `RESIZE` is refused because of the lining, and the second is accepted.

    ERR outside record 1 would pass the tunnel's end at 12000
    OK 2
    OK

`HISTORY tunnel all` still lists every record, including withdrawn ones that are now past the end.

## Limits
The server keeps 10,000 tunnels of up to 1,000 km, a million records in each if memory allows, and
1,000 plans. A line has up to 4,096 bytes, a condition 200 words, a body 50,000 lines, and a plan
10,000 jobs and 50,000 areas as listed. Withdrawn records still count toward the million, and
withdrawing needs no room.

A query is worked out before its first area is sent. Over a million records, that took 8 to 60
seconds and up to 700 MB. So requests that read more than about 10,000 records run three at a time,
and two from one address. One gets `ERR busy` if it has waited 30 seconds, and is cut off if its
turn lasts 10 minutes. It's worked out to the end even if its client has left.

`JOBS` costs about as much as one query from the first to the last of its jobs that aren't done, and
takes a turn as that would. It also takes one if over 10,000 of its tunnel's cracks and leaks have
been withdrawn since the plan was made. A `PLAN` does the same work for its reply only if, while it
was being worked out, records were saved near its jobs or damage was withdrawn in its tunnel.

A `COMMIT` with any `WITHDRAW` looks through all of its tunnel's records and done jobs. In a full
tunnel that held up other requests for 0.15 to 0.35 seconds, so send many withdrawals together.
`RESIZE` looks through the withdrawn records that it cuts off, which took 0.3 seconds for a million.

All of the data is kept in memory, and the largest plans take about 2.5 MB each. If memory runs
short, a write gets `ERR down`, and a large query's connection is reset. A large write may have its
connection reset too, with no `ERR down`.

Memory also limits how many clients can be connected. With `STET_MEMORY=1G` in the server's
environment, the 65th gets `ERR busy`.

The server counts each tunnel's linings as it starts, which briefly takes about 130 bytes for each
different name. If there's no room, it logs that, and until the next start a condition that names a
lining looks through all of its tunnel's records.

## Backups
Everything is in the `--data` folder. Stop the server with SIGTERM and wait for it to exit, since a
copy that's made while it writes may not be whole. Then run this, start the server again, and move
the archive to another machine.

    (umask 077; ls data/state.* > /dev/null &&
      tar -czhf backup.part data && mv backup.part backup.tar.gz)

The archive holds the data even if `data` is a link. If this fails, the last archive is kept.

Don't rely on a copy of a crashed server's folder. If that copy is cut short, it can open with no
warning, and lack confirmed writes. After a crash, start and stop the server before you back it up.

To restore it, stop the server and run all of this together. It needs GNU's `mv` and `realpath`.

    sh -ec '
      umask 077
      place=$(realpath data)
      new=$(mktemp -d "$place.new.XXXXXX")
      old=$place.old.$(date +%F.%H%M%S).${new##*.}
      tidy() {
        if [ -e "$old" ] && [ ! -e "$place" ]; then mv -T "$old" "$place"; fi
        rm -rf "$new" || true
      }
      trap tidy EXIT
      trap "exit 1" HUP INT TERM
      tar -xzf backup.tar.gz -C "$new"
      if [ -L "$new/data" ]; then echo "backup.tar.gz holds only a link" >&2; exit 1; fi
      DATA_THERE=1 tmp/main --check --data "$new/data"
      sync "$new"/data/*
      if [ -e "$place" ]; then mv -vT "$place" "$old"; fi
      mv -T "$new/data" "$place"
    ' &&
    DATA_THERE=1 tmp/main --listen 127.0.0.1:7400 --data data

That unpacks the archive beside the data's real folder, and swaps the two only if the new one opens.
Otherwise it stops with an error, leaves the present data in place, and starts no server. `--check`
opens the data as the server would, and exits. With `DATA_THERE=1`, either fails if there's none.

If `data` is a link, it stays one, and the data goes where it points. That folder may be missing,
but you have to be able to write to the one above it, and it can't be the top of a disk. Each set of
data that's replaced is kept beside it, with `.old.` and the time in its name, until you remove it.

A restore loses whatever was saved after the backup. The numbers of the lost plans and records will
be used again, so withdraw those plans from the crews, and list `HISTORY` afresh before a
`WITHDRAW`. Take a backup before an upgrade too.

The server can't see these backups, so it still warns at startup that it knows of none.
`BACKUP_SENT=none` turns that warning off.

## What's proved, and what isn't
A **place** is one centimeter of one sector. A job's **own repairs** are those that its `DONE`
added. A **uniform stretch** is an unbroken length of tunnel in which the same sectors need repair,
whatever their defects.

### Proved
**Tunnels**
- A tunnel is added, with the length given, unless its name is taken or there are already 10,000.
- A `RESIZE` is accepted exactly when its tunnel exists, and every record that would pass the new
  end is withdrawn. It gives that tunnel the length asked for, and changes nothing else.
- No other request changes a tunnel's length.
- Every record that isn't withdrawn lies wholly inside its tunnel.

**Records**
- A commit's records are accepted exactly when its tunnel exists and has room, and each is inside it
  and not in the future. They're added to that tunnel, in order, and none to any other.
- `RECORDS`, `QUERY` and `PLAN` use exactly the records that overlap their span and aren't
  withdrawn, in the order committed. Records outside a span make no difference to an answer in it.
- A span's history has each record that overlaps it once, in order, with its number and withdrawal.
  `HISTORY tunnel all` has every record, even one that's past the tunnel's end.
- A commit's withdrawals are accepted exactly when its tunnel exists, and each is of a saved record
  that isn't withdrawn, held or named twice. Just those are withdrawn, each with its own reason.

**Queries**
- The areas that are found cover exactly the surface that meets the condition, and none of it twice.
  Their surface is the number of places that they cover.
- A condition passes the check of its linings exactly when, for each that it names, its tunnel has a
  record that isn't withdrawn. That every `QUERY` and `PLAN` makes that check is only tested.
- A repair changes nothing about what's cracked or wet outside its own area.
- Damage is found wherever no repair is dated later than it, in whatever order they were sent.
- An arc is read, and written, as the sectors that lie clockwise between its two hours. An arc or a
  span that's written reads back unchanged.

**Plans**
- A plan's jobs cover exactly the matching surface that needs its repair, and don't overlap.
- A new job lists each of its places once, with just those of the plan's defects that are open
  there. It keeps the time of the latest damage that it's planned for.
- Every saved job is within its own plan's time, reach and gap. Its surface is the number of places
  that it covers, and its minutes are the fewest in which to set up and repair them.
- No plan could have fewer jobs, if each job takes all of the work between its two ends, and the
  uniform stretches that were found are split only when they're too much for one night. That each
  is found whole, and not in pieces, is only tested.
- A `PLAN` for a span inside a tunnel is refused only if it names a missing lining, if nothing needs
  the repair, if those fewest jobs are over 10,000, if it would list over 50,000 areas, or if there
  are already 1,000 plans.
- A plan is saved with just the jobs that the planner made, and they're fetched in the order of
  their numbers. A plan can be closed if it exists. Saving or closing one changes no other.
- In `JOBS`, a job that isn't done is stale exactly when a reason under Stale jobs or Older data
  holds. So if it's planned, every defect that it lists is open everywhere that it lists it. It's
  only tested that the withdrawals since its plan include those made while that was being worked
  out, and none from before. The statuses in the reply to `PLAN` are only tested too.

**Recording**
- A `RECORD` marks each job that has a `DONE` as done, with its own time. The records that it adds
  are repairs in the plan's tunnel at those times, on exactly the surface that those jobs list, and
  for just the defects that they list there. They close nothing else.
- An `UNDO` withdraws its job's own repairs, with its reason, and takes away the job's time. No
  other record is withdrawn, and no other job changes.
- A `DONE` is refused if its job is already done and hasn't been undone, or if its time isn't later
  than the job's latest damage.
- An `UNDO` is refused if its job wasn't done before this `RECORD`, is undone twice in it, or is too
  old to undo (see Older data).
- A `RECORD` is also refused if its plan or a job is missing. Otherwise it's refused only if a
  commit of its repairs would be, as when a job passes the end of a shortened tunnel.
- A new job's repairs close all of the damage that it was planned for. A defect that it lists stays
  open only where it was reported again after the plan, with a time no earlier than the job's. That
  holds whatever is withdrawn in between.
- Every job that's done has its repairs saved, none of them withdrawn, and one that isn't done has
  none of its own. No repair is two jobs' own.
- Every job that's done is dated after its latest damage, except as Older data says.

**Every request,** including any that's added later, keeps these rules. They're also checked on each
write, which isn't saved otherwise.
- No tunnel is removed.
- No record or withdrawal is changed or removed, and no record is dated in the future.
- Only a record that has been saved can be withdrawn.
- A plan never changes, and its number is never used again.
- A job is added and removed only with its plan. Its areas, their defects and the time of its
  latest damage never change. Once it's done, its own time changes only if all of its own repairs
  are withdrawn.

### Where the proofs stop
- They start from a parsed request, and end at the values that a reply is written from. The code in
  src/talk.stet, which passes values from each proved part to the next, is only tested. So are
  reading a request and writing its reply, apart from arcs and spans. That includes conditions,
  lengths, times, defects, settings and the jobs' numbers. One test compares the whole server with
  a separate model.
- They're about calls that return, and don't rule out a panic, or running out of memory or time.
- They take the store's word for what its tables do. A request that they accept still fails if it
  can't be saved, or gets `ERR busy`.
- They hold for data that only this server has written. When it opens saved data, it doesn't check
  that records can be found and lie inside their tunnels, that jobs fit, or that a done job has its
  repairs and isn't early.

### Only tested
Tests check each of these, and no proof covers them.
- A `COMMIT`, a `PLAN` or a `RECORD` is saved whole or not at all, and is kept once it's confirmed,
  through simulated crashes, power cuts and disk faults.
- When clients act at once, a job is recorded or undone only once, a record is corrected only once,
  and no query sees half a commit.
- Once a `RESIZE` is confirmed, later requests go by its length, on any connection and after a
  restart, a crash or a power cut.
- A `COMMIT` can't withdraw a record that it adds.
- The present time isn't taken for the future. The proofs go by the time that the store gives.
- A reply doesn't wait for a request that was sent after it.
- A query's or a job's areas aren't cut where nothing changes, and a job's are listed in order.
- A refused line gets the right error and detail, and the first such line decides.
- A condition's first missing lining is the one named, and checking them is quick.
- The steps under Backups, as they're printed, restore just what was backed up, or stop with an
  error and leave the present data untouched.
- The quotas on lines and on a plan's size are enforced, and slow clients don't hold up small
  requests.
- Each `send` on this page gets the reply that's shown.

## Older data
Skip this if you started with an empty folder on the present version.

Data from before areas had defects, or before `UNDO` or `RESIZE` existed, still opens and keeps the
rules. That's only tested. It may hold two kinds of old job, and one job can be of both.

**A job that was planned before areas had defects** keeps its areas, and lists all of the plan's
defects on every one, found there or not. Recording it repairs them all, so it could close a defect
that no crew repaired. Whenever it isn't done, it's therefore `stale`, even if its plan has only one
defect. `CLOSE` that plan and plan again. If a crew has already been, commit a `REPAIR` for just
what they repaired. Such a job has no time for its latest damage, so it never gets `ERR early`.

**A job that was recorded before `UNDO` existed** can't be undone, and its `UNDO` gets `ERR held`.
Until its plan is closed, it also holds every repair in its tunnel that's identical to one of its
own, so a `WITHDRAW` of any of those gets `ERR held` too.

A version from before `WITHDRAW` existed won't start once the present one has withdrawn a record or
recorded a job. To go back to a version that has no `--check`, restore its backup with the present
one, and then change over.
