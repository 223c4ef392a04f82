// What the server should reply, worked out one place at a time from README.md. It uses none of the
// server's code, and knows only the text that's sent and received.

pub type Place = (Int, Int)  // a centimeter, and the hour at which its sector starts
pub type Centimeter = Int where 0 <= it < 6
pub type Hour = Int where 1 <= it <= 12
pub type Day = Int where 1 <= it <= 3  // With so few, times often tie.

// It includes both `a` and `b`, and is the whole ring if its hours are the same.
pub data Patch { a: Centimeter, b: Centimeter, from: Hour, to: Hour }

pub table Kind | command: Str | suffix: Str   | ends: Str {
  crack        | "CRACK"      | ""            | ""
  leak         | "LEAK"       | ""            | ""
  crack_repair | "REPAIR"     | " crack"      | "crack"
  leak_repair  | "REPAIR"     | " leak"       | "leak"
  full_repair  | "REPAIR"     | " crack,leak" | "crack,leak"
  brick        | "LINING"     | " brick"      | ""
  rock         | "LINING"     | " rock"       | ""
}

pub data Entry { kind: Kind, area: Text, day: Day }

pub fn time_on(day: Day) -> Text { "2020-03-0{day}T12:00:00.000Z" }

pub fn Patch.span(self) -> Text { "{min(@a, @b)}-{max(@a, @b) + 1}" }

pub fn Patch.area(self) -> Text {
  if @from == @to { "{@span()} all" } else { "{@span()} {@from}-{@to}" }
}

pub fn Entry.line(self) -> Text { "{@kind.command} {@area} {time_on(@day)}{@kind.suffix}" }

fn pair_in(word: Str) -> (Int, Int) {
  [first, second] = word.split('-').filter_map(it => it.to_int()) else panic("{word} isn't a pair")
  (first, second)
}

pub fn places_in(area: Str) -> List<Place> {
  [span, arc] = area.words().list() else panic("{area} isn't an area")
  (start, end) = pair_in(span)
  (from, to) = if arc == "all" { (1, 1) } else { pair_in(arc) }
  var places = List<Place>(), hour = from
  loop {
    for x in start..end { places.push((x, hour)) }
    hour = hour % 12 + 1
    if hour == to { return places }
  }
}

// Returns the areas that a reply lists.
pub fn areas_in(reply: Str) -> List<Text> {
  reply.lines().filter_map(line => line.strip_prefix("AREA ").map(area => "{area}"))
}

pub fn places_listed(reply: Str) -> List<Place> { areas_in(reply).flat_map(it => places_in(it)) }

pub type Term = cracked | wet | unrepaired | brick | ever_repaired | sound

pub table Term.text(self) -> Str {
  :cracked       => "cracked"
  :wet           => "wet"
  :unrepaired    => "unrepaired"
  :brick         => "lining=brick"
  :ever_repaired => "ever-repaired"
  :sound         => "not (wet or cracked)"
}

// Replays a place's records in time order. On the same day, repairs come before damage.
pub fn holds(term: Term, entries: [Entry], place: Place) -> Bool {
  here = entries.filter(it => places_in(it.area).has(place))
  var is_cracked = false, is_wet = false, is_brick = false
  for entry in here.sorted_by(it => (it.day, it.kind is :crack | :leak)) {
    is_cracked = entry.kind is :crack or (is_cracked and not entry.kind.ends.contains("crack"))
    is_wet = entry.kind is :leak or (is_wet and not entry.kind.ends.contains("leak"))
    if entry.kind.command == "LINING" { is_brick = entry.kind is :brick }
  }

  match term {
    :cracked => is_cracked
    :wet => is_wet
    :unrepaired => is_cracked or is_wet
    :brick => is_brick
    :ever_repaired => here.any(it => it.kind.command == "REPAIR")
    :sound => not is_cracked and not is_wet
  }
}

pub fn matching(term: Term, entries: [Entry], area: Str) -> List<Place> {
  places_in(area).filter(place => holds(term, entries, place)).sorted()
}
