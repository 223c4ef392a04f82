// What the server should reply, worked out one place at a time from README.md. It uses none of the
// server's code, and knows only the text that's sent and received. The proofs end where requests
// are parsed and replies are written, and comparing the server with this covers the rest.
import server/scenarios { power_loss, start }
import ../main { with_server }
import ./helpers { no_lining, send, without_times }

with scenarios

// ## Records and queries

type Place = (Int, Int)  // a centimeter, and the hour at which its sector starts
type Centimeter = Int where 0 <= it < 6
type Hour = Int where 1 <= it <= 12
type Day = Int where 1 <= it <= 4  // With so few, times often tie.

// It includes both `a` and `b`, and is the whole ring if its hours are the same.
data Patch { a: Centimeter, b: Centimeter, from: Hour, to: Hour }

table Kind     | command: Str | suffix: Str   | ends: Str {
  crack        | "CRACK"      | ""            | ""
  leak         | "LEAK"       | ""            | ""
  crack_repair | "REPAIR"     | " crack"      | "crack"
  leak_repair  | "REPAIR"     | " leak"       | "leak"
  full_repair  | "REPAIR"     | " crack,leak" | "crack,leak"
  brick        | "LINING"     | " brick"      | ""
  rock         | "LINING"     | " rock"       | ""
}

data Entry { kind: Kind, area: Text, day: Day }

fn time_on(day: Day) -> Text { "2020-03-0{day}T12:00:00.000Z" }

fn Patch.span(self) -> Text { "{min(@a, @b)}-{max(@a, @b) + 1}" }

fn Patch.area(self) -> Text {
  if @from == @to { "{@span()} all" } else { "{@span()} {@from}-{@to}" }
}

fn Entry.line(self) -> Text { "{@kind.command} {@area} {time_on(@day)}{@kind.suffix}" }

fn pair_in(word: Str) -> (Int, Int) {
  [first, second] = word.split('-').filter_map(it => it.to_int()) else panic("{word} isn't a pair")
  (first, second)
}

fn places_in(area: Str) -> List<Place> {
  [span, arc, ..] = area.words().list() else panic("{area} isn't an area")
  (start, end) = pair_in(span)
  (from, to) = if arc == "all" { (1, 1) } else { pair_in(arc) }
  var places = List<Place>(), hour = from
  loop {
    for x in start..end { places.push((x, hour)) }
    hour = hour % 12 + 1
    if hour == to { return places }
  }
}

// Returns the areas that a reply lists. A job's end with their defects.
fn areas_in(reply: Str) -> List<Text> {
  reply.lines().filter_map(line => line.strip_prefix("AREA ").map(area => "{area}"))
}

fn places_listed(reply: Str) -> List<Place> { areas_in(reply).flat_map(it => places_in(it)) }

table Term      | text: Str {
  cracked       | "cracked"
  wet           | "wet"
  unrepaired    | "unrepaired"
  brick         | "lining=brick"
  ever_repaired | "ever-repaired"
  sound         | "not (wet or cracked)"
  not_rock      | "not lining=rock"
  wet_or_lined  | "wet or lining=rock or lining=brick"
}

// Returns the first lining that a term names and none of these records has.
fn missing_lining(term: Term, entries: [Entry]) -> Text? {
  for word in term.text.words() {
    name = word.strip_prefix("lining=") else continue
    if not entries.any(it => it.kind.suffix == " {name}") { return "{name}" }
  }

  none
}

// Replays a place's records in time order. On the same day, repairs come before damage.
fn holds(term: Term, entries: [Entry], place: Place) -> Bool {
  here = entries.filter(it => places_in(it.area).has(place))
  var is_cracked = false, is_wet = false, lining: Kind? = none
  for entry in here.sorted_by(it => (it.day, it.kind is :crack | :leak)) {
    is_cracked = entry.kind is :crack or (is_cracked and not entry.kind.ends.contains("crack"))
    is_wet = entry.kind is :leak or (is_wet and not entry.kind.ends.contains("leak"))
    if entry.kind.command == "LINING" { lining = entry.kind }
  }

  match term {
    :cracked => is_cracked
    :wet => is_wet
    :unrepaired => is_cracked or is_wet
    :brick => lining is some(:brick)
    :ever_repaired => here.any(it => it.kind.command == "REPAIR")
    :sound => not is_cracked and not is_wet
    :not_rock => lining is not some(:rock)
    :wet_or_lined => is_wet or lining is not none
  }
}

fn matching(term: Term, entries: [Entry], area: Str) -> List<Place> {
  places_in(area).filter(place => holds(term, entries, place)).sorted()
}

// ## Jobs

// Returns those of a plan's defects that are open in a place, as they're written in a reply.
fn open_defects(repair: Kind, entries: [Entry], place: Place) -> Text {
  var names = List<Text>()
  if repair.ends.contains("crack") and holds(:cracked, entries, place) { names.push("crack") }
  if repair.ends.contains("leak") and holds(:wet, entries, place) { names.push("leak") }
  names.join(",")
}

// Returns the areas of a job that has these places, in order and with their defects.
fn job_areas(places: [Place], repair: Kind, entries: [Entry]) -> List<Text> {
  hours = [12, 1, 2, 3, 4, 5, 6, 7, 8, 9, 10, 11]
  rings = List.filled_by(6, x => hours.map(hour => {
    if places.has((x, hour)) { open_defects(repair, entries, (x, hour)) } else { "" }
  }))

  var areas = List<Text>(), start = 0
  for end in 1..=rings.size {
    ring = rings[start]
    if end < rings.size and rings[end] == ring { continue }

    cuts = List.filled_by(12, i => i).filter(i => ring[i] != ring[(i + 11) % 12])
    if cuts.is_empty() and ring[0] != "" { areas.push("{start}-{end} all {ring[0]}") }
    for at, cut in cuts {
      next = cuts[(at + 1) % cuts.size]
      if ring[cut] != "" {
        areas.push("{start}-{end} {hours[cut]}-{hours[next]} {ring[cut]}")
      }
    }

    start = end
  }

  areas
}

// Returns the record that one of a job's areas becomes.
fn repair_of(listed: Str, day: Day) -> Entry {
  (area, defects) = listed.cut_last(' ')
  kind = Kind.all.first_where(it => defects == it.ends) else panic("{listed} has no defects")
  Entry { kind, area, day }
}

// Returns the damage that's of a repair's defect, and shares a place with that repair.
fn damage_under(repairs: [Entry], entries: [Entry]) -> List<Entry> {
  entries.filter(entry => repairs.any(repair => {
    entry.kind is :crack | :leak
      and repair.kind.ends.contains(entry.kind.name)
      and places_in(repair.area).any(place => places_in(entry.area).has(place))
  }))
}

// Whether every defect that one of these repairs is for is open on all of that repair's area.
fn are_all_needed(repairs: [Entry], entries: [Entry]) -> Bool {
  repairs.all(repair => {
    places_in(repair.area)
      .all(place => open_defects(repair.kind, entries, place) == repair.kind.ends)
  })
}

// Whether a defect would still be open somewhere that one of these repairs is for it.
fn leaves_damage_open(repairs: [Entry], entries: [Entry]) -> Bool {
  after = entries + repairs
  repairs.any(repair => {
    places_in(repair.area).any(place => open_defects(repair.kind, after, place) != "")
  })
}

// ## The whole server

type Side = Int where 0 <= it <= 1  // which of two tunnels
type Small = Int where 1 <= it <= 3
type Number = Int where 1 <= it <= 9  // of a record
type Length = Int where 1 <= it <= 6
type Repair = Kind where it.command == "REPAIR"
data Report { kind: Kind, patch: Patch, day: Day }
data Night { rate: Small, reach: Small, gap: Small }

type Step =
  | commit(Side, Report, Report)
  | query(Side, Patch, Term)
  | plan(Side, Patch, Term, Repair, Night)
  | record(plan: Small, job: Small, day: Day)
  | withdraw(Side, Number, correction: Report?)
  | undo(plan: Small, job: Small, redone: Day?)
  | close(plan: Small)
  | resize(Side, Length, withdraws_first: Bool)
  | crash

type Steps = List<Step> where it.size <= 12

// `listing` is a job's lines, as PLAN should give them, and `own` is its repairs' numbers. `seen`
// is what was on record at planning.
data ModelJob { listing: Text, done: Day? = none, own: List<Int> = [], is_stale: Bool = false }
data ModelPlan { side: Side, repair: Repair, seen: List<Entry>, jobs: List<ModelJob> }

type Model {
  lengths: [Int; 2] = [6, 6],
  entries: [List<Entry>; 2] = [[], []],
  reasons: Map<(Int, Int), Text> = Map(),  // for withdrawing, by side and number
  plans: Map<Int, ModelPlan> = Map(),
  plans_made: Int = 0,
  restarts: Int = 0,
}

const tunnels: List<Text> = ["w", "w-2"]

fn Model.send(self, request: Str) -> Text { send("client-{@restarts}", request) }

fn Report.entry(self) -> Entry { Entry { kind: @kind, area: @patch.area(), day: @day } }

// Returns what a tunnel would have if the withdrawn records had never been committed.
fn Model.standing(self, side: Side) -> List<Entry> {
  var kept = List<Entry>()
  for index, entry in @entries[side] {
    if not @reasons.has((side, index + 1)) { kept.push(entry) }
  }

  kept
}

fn passes(area: Str, length: Int) -> Bool { places_in(area).any(it => it.0 >= length) }

// Returns whether any of these areas passes its tunnel's end, which the reply has to say too.
fn Model.check_outside(self, side: Side, areas: [Text], reply: Str) -> Bool {
  is_outside = areas.any(area => passes(area, @lengths[side]))
  expect reply.starts_with("ERR outside ") == is_outside
  is_outside
}

// Returns whether a term names a lining that its tunnel lacks, which the reply has to say too.
fn Model.check_linings(self, side: Side, term: Term, reply: Str) -> Bool {
  name = missing_lining(term, @standing(side)) else return false
  expect reply == no_lining(name, tunnels[side])
  true
}

fn Model.resize(edit self, side: Side, length: Length, withdraws_first: Bool) {
  for index, entry in copy @entries[side] {
    if withdraws_first and passes(entry.area, length) { @withdraw(side, index + 1, none) }
  }

  reply = @send("RESIZE {tunnels[side]} {length}")
  if @standing(side).any(entry => passes(entry.area, length)) {
    expect reply.starts_with("ERR outside ")
  } else {
    expect reply == "OK"
    @lengths[side] = length
  }
}

fn Model.commit(edit self, side: Side, reports: [Report]) {
  entries = reports.map(it => it.entry())
  body = entries.map(it => it.line()).join("\n")
  reply = @send("COMMIT {tunnels[side]}\n{body}\nEND")
  if @check_outside(side, entries.map(it => it.area), reply) { return }

  expect reply == "OK {entries.size}"
  @entries[side].append(entries)
}

fn Model.query(self, side: Side, area: Str, term: Term) {
  reply = @send("QUERY {tunnels[side]} {area} {term.text}")
  if @check_outside(side, ["{area}"], reply) or @check_linings(side, term, reply) { return }

  places = matching(term, @standing(side), area)
  expect places_listed(reply).sorted() == places
  expect reply.lines().last() == "OK {areas_in(reply).size} {places.size}"
}

fn Model.plan(edit self, side: Side, area: Str, term: Term, repair: Repair, settings: Night) {
  Night { rate, reach, gap } = settings
  closure = "closure=17 setup=5 rate={rate} reach={reach} gap={gap - 1}"
  reply = @send("PLAN {tunnels[side]} {area} {repair.ends} {closure} {term.text}")
  if @check_outside(side, ["{area}"], reply) or @check_linings(side, term, reply) { return }

  defect: Term = match repair.ends {
    "crack" => :cracked
    "leak" => :wet
    else => :unrepaired
  }

  seen = @standing(side)
  needed = matching(term, seen, area).filter(it => holds(defect, seen, it))
  expect places_listed(reply).sorted() == needed
  if needed.is_empty() {
    expect reply.starts_with("ERR nothing ")
    return
  }

  var jobs = List<ModelJob>()
  for lines in reply.split_text("JOB ").list()[1..] {
    places = places_listed(lines)
    xs = places.map(place => place.0).sorted()
    (start, end) = (xs[0], xs[xs.size - 1] + 1)
    minutes = 5 + places.size.ceil_div(rate)
    expect minutes <= 17 and end - start <= reach
    for i in 1..xs.size { expect xs[i] - xs[i - 1] <= gap }

    to_repair = needed.filter(place => start <= place.0 < end)
    areas = job_areas(to_repair, repair, seen).map(it => "AREA {it}\n").join("")
    heading = "JOB {jobs.size + 1} {start}-{end} {places.size} {minutes} planned"
    jobs.push(ModelJob { listing: "{heading}\n{areas}" })
  }

  @plans_made += 1
  @plans[@plans_made] = ModelPlan { side, repair, seen, jobs }
  expect reply == @jobs_reply(@plans_made)
}

fn Model.jobs_reply(self, id: Int) -> Text {
  jobs = @plans[id].jobs
  standing = @standing(@plans[id].side)
  listings = jobs.map(job => job.listing.replace("planned", job.status(standing)))
  "{listings.join("")}OK {id} {jobs.size}"
}

fn ModelJob.status(self, standing: [Entry]) -> Text {
  if @done is some(day) { return "done {time_on(day)}" }
  if @is_stale or not are_all_needed(@repairs(1), standing) { "stale" } else { "planned" }
}

fn ModelJob.repairs(self, day: Day) -> List<Entry> {
  areas_in(@listing).map(area => repair_of(area, day))
}

// Sends a RECORD that has an UNDO of a job, a DONE of it, or one and then the other.
fn Model.record(edit self, id: Int, number: Int, undoes: Bool, done: Day?) {
  var body = ""
  if undoes { body.add("UNDO {number} wrong-job\n") }
  if done is some(day) { body.add("DONE {number} {time_on(day)}\n") }
  reply = @send("RECORD {id}\n{body}END")
  if not @plans.has(id) or number > @plans[id].jobs.size {
    expect reply.starts_with("ERR missing ")
    return
  }

  ModelPlan { side, seen, jobs, .. } = copy @plans[id]
  job = jobs[number - 1]
  if undoes != (job.done is not none) {
    expect reply.starts_with(if undoes { "ERR planned " } else { "ERR done " })
    return
  }

  var repairs = List<Entry>()
  if done is some(day) {
    repairs = job.repairs(day)
    latest = damage_under(repairs, seen).map(it => it.day).max() else panic("a job has damage")
    would_leave_damage = leaves_damage_open(repairs, seen)
    expect would_leave_damage == (day <= latest)
    if would_leave_damage {
      expect reply == "ERR early job {number} is for damage observed as late as {time_on(latest)}"
      return
    }
  }

  if @check_outside(side, repairs.map(it => it.area), reply) { return }

  expect reply == "OK {job.own.size + repairs.size}"
  for undone in job.own { @reasons[(side, undone)] = "wrong-job" }
  own = List.filled_by(repairs.size, i => @entries[side].size + i + 1)
  @entries[side].append(repairs)
  @plans[id].jobs[number - 1] = ModelJob { ..job, done, own }
}

fn Model.withdraw(edit self, side: Side, number: Int, correction: Report?) {
  added: List<Entry> = if correction is some(it) { [it.entry()] } else { [] }
  body = added.map(it => "{it.line()}\n").join("")
  reply = @send("COMMIT {tunnels[side]}\n{body}WITHDRAW {number} typo\nEND")
  if @refusal_to_withdraw(side, number) is some(refusal) {
    expect reply == refusal
    return
  }

  if @check_outside(side, added.map(it => it.area), reply) { return }

  expect reply == "OK {added.size + 1}"
  @reasons[(side, number)] = "typo"
  mistaken = copy @entries[side][number - 1]
  @entries[side].append(added)
  for id in @plans.keys() {
    if @plans[id].side != side { continue }
    for edit job in @plans[id].jobs {
      if not damage_under(job.repairs(1), [mistaken]).is_empty() { job.is_stale = true }
    }
  }
}

fn Model.refusal_to_withdraw(self, side: Side, number: Int) -> Text? {
  if number > @entries[side].size { return "ERR missing there's no record {number}" }
  if @reasons.has((side, number)) { return "ERR withdrawn record {number} is already withdrawn" }
  for id, plan in @plans {
    index = plan.jobs.find_where(job => plan.side == side and job.own.has(number)) else continue
    return "ERR held record {number} is held by plan {id} job {index + 1}"
  }

  none
}

fn Model.take_step(edit self, step: Step) {
  match step {
    :commit(side, first, second) => @commit(side, [first, second])
    :query(side, patch, term) => @query(side, patch.area(), term)
    :plan(side, patch, term, repair, settings) => @plan(side, patch.area(), term, repair, settings)
    :record(id, job, day) => @record(id, job, false, day)
    :withdraw(side, number, correction) => @withdraw(side, number, correction)
    :undo(id, job, redone) => @record(id, job, true, redone)
    :close(id) => {
      expect @send("CLOSE {id}")
        == if @plans.has(id) { "OK" } else { "ERR missing there's no plan {id}" }
      @plans.retain((other, _) => other != id)
    }
    :resize(side, length, withdraws_first) => @resize(side, length, withdraws_first)
    :crash => {
      power_loss()
      start([])
      @restarts += 1
    }
  }
}

fn Model.expect_same_data(self) {
  expect @send("TUNNELS") == "TUNNEL w {@lengths[0]}\nTUNNEL w-2 {@lengths[1]}\nOK 2"
  for side in 0..2 {
    lines = @standing(side).map(entry => "{entry.line()}\n")
    expect @send("RECORDS {tunnels[side]} all") == "{lines.join("")}OK {lines.size}"
    for term in [Term.unrepaired, Term.brick, Term.not_rock] {
      @query(side, "0-{@lengths[side]} all", term)
    }

    var entries = ""
    for index, entry in @entries[side] {
      ending = @reasons.get((side, index + 1)).map(reason => " withdrawn NOW {reason}") else ""
      entries.add("ENTRY {index + 1} {entry.line()}{ending}\n")
    }

    expect without_times(@send("HISTORY {tunnels[side]} all"))
      == "{entries}OK {@entries[side].size}"
  }

  plans = @plans.map((id, plan) => "PLAN {id} {tunnels[plan.side]} {plan.repair.ends}\n")
  expect @send("PLANS") == "{plans.join("")}OK {plans.size}"
  for id in @plans.keys() { expect @send("JOBS {id}") == @jobs_reply(id) }
}

test "the server agrees with the model" (steps: Steps, repair: Repair, settings: Night) {
  with_server(() => {
    // Each tunnel starts with damage, a lining and a plan, and one job is done, so that most steps
    // have something to act on.
    var known = Model {}
    for side in 0..2 {
      expect known.send("TUNNEL {tunnels[side]} 6") == "OK"
      known.commit(side, [
        Report { kind: :crack, patch: Patch { a: side, b: 2, from: 9, to: 4 }, day: 1 },
        Report { kind: :leak, patch: Patch { a: 4, b: 5, from: 12, to: 12 }, day: 2 },
        Report { kind: :brick, patch: Patch { a: 0, b: side, from: 12, to: 6 }, day: 1 },
      ])
      known.plan(side, "0-6 all", :unrepaired, repair, settings)
    }

    known.record(2, 1, false, 3)

    for step in steps { known.take_step(step) }
    known.expect_same_data()
  })
}
