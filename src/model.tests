// What the server should reply, worked out one place at a time from README.md. It uses none of the
// server's code, and knows only the text that's sent and received.

pub type Place = (Int, Int)  // a centimeter, and the hour at which its sector starts
pub type Centimeter = Int where 0 <= it < 6
pub type Hour = Int where 1 <= it <= 12
pub type Day = Int where 1 <= it <= 4  // With so few, times often tie.

// It includes both `a` and `b`, and is the whole ring if its hours are the same.
pub data Patch { a: Centimeter, b: Centimeter, from: Hour, to: Hour }

pub table Kind | command: Str | suffix: Str   | ends: Str {
  crack        | "CRACK"      | ""            | ""
  leak         | "LEAK"       | ""            | ""
  crack_repair | "REPAIR"     | " crack"      | "crack"
  leak_repair  | "REPAIR"     | " leak"       | "leak"
  full_repair  | "REPAIR"     | " crack,leak" | "crack,leak"
  brick        | "LINING"     | " brick"      | ""
  rock         | "LINING"     | " rock"       | ""
}

pub data Entry { kind: Kind, area: Text, day: Day }

pub fn time_on(day: Day) -> Text { "2020-03-0{day}T12:00:00.000Z" }

pub fn Patch.span(self) -> Text { "{min(@a, @b)}-{max(@a, @b) + 1}" }

pub fn Patch.area(self) -> Text {
  if @from == @to { "{@span()} all" } else { "{@span()} {@from}-{@to}" }
}

pub fn Entry.line(self) -> Text { "{@kind.command} {@area} {time_on(@day)}{@kind.suffix}" }

fn pair_in(word: Str) -> (Int, Int) {
  [first, second] = word.split('-').filter_map(it => it.to_int()) else panic("{word} isn't a pair")
  (first, second)
}

pub fn places_in(area: Str) -> List<Place> {
  [span, arc, ..] = area.words().list() else panic("{area} isn't an area")
  (start, end) = pair_in(span)
  (from, to) = if arc == "all" { (1, 1) } else { pair_in(arc) }
  var places = List<Place>(), hour = from
  loop {
    for x in start..end { places.push((x, hour)) }
    hour = hour % 12 + 1
    if hour == to { return places }
  }
}

// Returns the areas that a reply lists. A job's end with their defects.
pub fn areas_in(reply: Str) -> List<Text> {
  reply.lines().filter_map(line => line.strip_prefix("AREA ").map(area => "{area}"))
}

pub fn places_listed(reply: Str) -> List<Place> { areas_in(reply).flat_map(it => places_in(it)) }

pub table Term  | text: Str {
  cracked       | "cracked"
  wet           | "wet"
  unrepaired    | "unrepaired"
  brick         | "lining=brick"
  ever_repaired | "ever-repaired"
  sound         | "not (wet or cracked)"
  not_rock      | "not lining=rock"
  wet_or_lined  | "wet or lining=rock or lining=brick"
}

// Returns the first lining that a term names and none of these records has.
pub fn missing_lining(term: Term, entries: [Entry]) -> Text? {
  for word in term.text.words() {
    name = word.strip_prefix("lining=") else continue
    if not entries.any(it => it.kind.suffix == " {name}") { return "{name}" }
  }

  none
}

// Replays a place's records in time order. On the same day, repairs come before damage.
pub fn holds(term: Term, entries: [Entry], place: Place) -> Bool {
  here = entries.filter(it => places_in(it.area).has(place))
  var is_cracked = false, is_wet = false, lining: Kind? = none
  for entry in here.sorted_by(it => (it.day, it.kind is :crack | :leak)) {
    is_cracked = entry.kind is :crack or (is_cracked and not entry.kind.ends.contains("crack"))
    is_wet = entry.kind is :leak or (is_wet and not entry.kind.ends.contains("leak"))
    if entry.kind.command == "LINING" { lining = entry.kind }
  }

  match term {
    :cracked => is_cracked
    :wet => is_wet
    :unrepaired => is_cracked or is_wet
    :brick => lining is some(:brick)
    :ever_repaired => here.any(it => it.kind.command == "REPAIR")
    :sound => not is_cracked and not is_wet
    :not_rock => lining is not some(:rock)
    :wet_or_lined => is_wet or lining is not none
  }
}

pub fn matching(term: Term, entries: [Entry], area: Str) -> List<Place> {
  places_in(area).filter(place => holds(term, entries, place)).sorted()
}

// ## Jobs

// Returns those of a plan's defects that are open in a place, as they're written in a reply.
fn open_defects(repair: Kind, entries: [Entry], place: Place) -> Text {
  var names = List<Text>()
  if repair.ends.contains("crack") and holds(:cracked, entries, place) { names.push("crack") }
  if repair.ends.contains("leak") and holds(:wet, entries, place) { names.push("leak") }
  names.join(",")
}

// Returns the areas of a job that has these places, in order and with their defects.
pub fn job_areas(places: [Place], repair: Kind, entries: [Entry]) -> List<Text> {
  hours = [12, 1, 2, 3, 4, 5, 6, 7, 8, 9, 10, 11]
  rings = List.filled_by(6, x => hours.map(hour => {
    if places.has((x, hour)) { open_defects(repair, entries, (x, hour)) } else { "" }
  }))

  var areas = List<Text>(), start = 0
  for end in 1..=rings.size {
    ring = rings[start]
    if end < rings.size and rings[end] == ring { continue }

    cuts = List.filled_by(12, i => i).filter(i => ring[i] != ring[(i + 11) % 12])
    if cuts.is_empty() and ring[0] != "" { areas.push("{start}-{end} all {ring[0]}") }
    for at, cut in cuts {
      next = cuts[(at + 1) % cuts.size]
      if ring[cut] != "" {
        areas.push("{start}-{end} {hours[cut]}-{hours[next]} {ring[cut]}")
      }
    }

    start = end
  }

  areas
}

// Returns the record that one of a job's areas becomes.
pub fn repair_of(listed: Str, day: Day) -> Entry {
  (area, defects) = listed.cut_last(' ')
  kind = Kind.all.first_where(it => defects == it.ends) else panic("{listed} has no defects")
  Entry { kind, area, day }
}

// Returns the damage that's of a repair's defect, and shares a place with that repair.
pub fn damage_under(repairs: [Entry], entries: [Entry]) -> List<Entry> {
  entries.filter(entry => repairs.any(repair => {
    entry.kind is :crack | :leak
      and repair.kind.ends.contains(entry.kind.name)
      and places_in(repair.area).any(place => places_in(entry.area).has(place))
  }))
}

// Whether every defect that one of these repairs is for is open on all of that repair's area.
pub fn are_all_needed(repairs: [Entry], entries: [Entry]) -> Bool {
  repairs.all(repair => {
    places_in(repair.area)
      .all(place => open_defects(repair.kind, entries, place) == repair.kind.ends)
  })
}

// Whether a defect would still be open somewhere that one of these repairs is for it.
pub fn leaves_damage_open(repairs: [Entry], entries: [Entry]) -> Bool {
  after = entries + repairs
  repairs.any(repair => {
    places_in(repair.area).any(place => open_defects(repair.kind, after, place) != "")
  })
}
