// Parses the lines that a client sends. README.md lists the commands.
import time
import ./conditions { Condition }
import ./history { Mistake }
import ./job_lines { Completion, JobLine, Undo }
import ./names { Name }
import ./planning { Closure }
import ./plans { PlanId }
import ./records { Fact, Record, Remedy }
import ./rejection { Rejection }
import ./surface { Arc, Area, Distance, Length, Sector, Span, is_between }

// Part of a tunnel, and what to look for there. A span of none is the tunnel's whole length.
pub data Search { tunnel: Name, span: Span?, arc: Arc, condition: Condition }

pub type Request =
  | add_tunnel(name: Name, length: Length)
  | resize(tunnel: Name, length: Length)
  | list_tunnels
  | commit(tunnel: Name)
  | list_records(tunnel: Name, span: Span?)
  | list_history(tunnel: Name, span: Span?)
  | query(Search)
  | plan(search: Search, remedy: Remedy, closure: Closure)
  | list_plans
  | list_jobs(PlanId)
  | record_jobs(PlanId)
  | close_plan(PlanId)

pub type CommitLine = add(Record) | withdraw(Mistake)

// A body is more lines, up to one that says END.
table Command | has_body: Bool | usage: Str {
  tunnel      | false          | "TUNNEL name length"
  resize      | false          | "RESIZE tunnel length"
  tunnels     | false          | "TUNNELS"
  commit      | true           | "COMMIT tunnel"
  records     | false          | "RECORDS tunnel span"
  history     | false          | "HISTORY tunnel span"
  query       | false          | "QUERY tunnel span arc condition"
  plan        | false          | "PLAN tunnel span arc defects closure=N setup=N rate=N reach=N gap=N condition"
  plans       | false          | "PLANS"
  jobs        | false          | "JOBS plan"
  record      | true           | "RECORD plan"
  close       | false          | "CLOSE plan"
}

// ## Lines

pub fn parse_request(line: [u8]) -> Request {
  text = line.utf8_lossy()
  words = text.words().list()
  command = parse_command(words) else fail Rejection(:unknown, "there's no such command")
  match (command, words[1..]) {
    (:tunnel, [name, length]) => :add_tunnel(parse_name(name), parse_length(length))
    (:resize, [tunnel, length]) => :resize(parse_name(tunnel), parse_length(length))
    (:tunnels, []) => :list_tunnels
    (:commit, [tunnel]) => :commit(parse_name(tunnel))
    (:records, [tunnel, span]) => :list_records(parse_name(tunnel), parse_span_or_all(span))
    (:history, [tunnel, span]) => :list_history(parse_name(tunnel), parse_span_or_all(span))
    (:query, [tunnel, span, arc, _, ..]) => :query(parse_search(tunnel, span, arc, words[4..]))
    (:plan, [tunnel, span, arc, defects, _, _, _, _, _, _, ..]) => :plan(
      parse_search(tunnel, span, arc, words[10..]),
      parse_remedy(defects),
      parse_closure(words[5..10]),
    )
    (:plans, []) => :list_plans
    (:jobs, [plan]) => :list_jobs(PlanId(parse_number(plan)))
    (:record, [plan]) => :record_jobs(PlanId(parse_number(plan)))
    (:close, [plan]) => :close_plan(PlanId(parse_number(plan)))
    else => fail Rejection(:bad, "usage: {command.usage}")
  }
}

// Returns whether a body follows this line, as it does even if the line's arguments are malformed.
pub fn has_body(line: [u8]) -> Bool {
  parse_command(line.utf8_lossy().words().list()) is some(command) and command.has_body
}

pub fn is_end_of_body(line: [u8]) -> Bool { line.trim() == "END" }

pub fn parse_commit_line(line: [u8]) -> CommitLine {
  if not has_first_word(line, "WITHDRAW") { return :add(parse_record(line)) }

  text = line.utf8_lossy()
  [_, number, reason] =
    text.words().list() else fail Rejection(:bad, "expected WITHDRAW number reason")
  :withdraw(Mistake { number: parse_record_number(number), reason: parse_name(reason) })
}

pub fn parse_record(line: [u8]) -> Record {
  text = line.utf8_lossy()
  words = text.words().list()
  fact: Fact = match words {
    ["CRACK", _, _, _] => :damage(:crack)
    ["LEAK", _, _, _] => :damage(:leak)
    ["REPAIR", _, _, _, defects] => :repair(parse_remedy(defects))
    ["LINING", _, _, _, name] => :lining(parse_name(name))
    else => fail Rejection(:bad, "expected a CRACK, LEAK, REPAIR or LINING with its arguments")
  }

  area = Area { span: parse_span(words[1]), arc: parse_arc(words[2]) }
  Record { fact, area, time: parse_time(words[3]) }
}

// Parses a line of a RECORD's body.
pub fn parse_job_line(line: [u8]) -> JobLine {
  if not has_first_word(line, "UNDO") { return :done(parse_completion(line)) }

  text = line.utf8_lossy()
  [_, job, reason] = text.words().list() else fail Rejection(:bad, "expected UNDO job reason")
  :undo(Undo { job: parse_number(job), reason: parse_name(reason) })
}

fn parse_completion(line: [u8]) -> Completion {
  text = line.utf8_lossy()
  ["DONE", job, when] = text.words().list() else fail Rejection(:bad, "expected DONE job time")
  Completion { job: parse_number(job), time: parse_time(when) }
}

fn parse_search(tunnel: Str, span: Str, arc: Str, condition: [Str]) -> Search {
  Search {
    tunnel: parse_name(tunnel),
    span: parse_span_or_all(span),
    arc: parse_arc(arc),
    condition: conditions.parse(condition),
  }
}

// The five settings may come in any order.
fn parse_closure(settings: [Str]) -> Closure {
  minutes = parse_setting(settings, "closure", 1, planning.max_minutes)
  setup = parse_setting(settings, "setup", 0, planning.max_minutes)
  rate = parse_setting(settings, "rate", 1, planning.max_rate)
  reach = parse_setting(settings, "reach", 1, surface.max_distance)
  gap = parse_setting(settings, "gap", 0, surface.max_distance)
  if (minutes - setup) * rate < surface.sector_count {
    fail Rejection(:bad, "the closure is too short to repair 1 cm of the whole ring")
  }

  Closure { minutes, setup, rate, reach, gap }
}

fn parse_setting(settings: [Str], name: Str, low: Int, high: Int) -> Int {
  for setting in settings {
    value = setting.strip_prefix("{name}=")?.parse_digits(10) else continue
    if low <= value <= high { return value }
  }

  fail Rejection(:bad, "expected {name}=N, where N is {low} to {high}")
}

// ## Words

fn has_first_word(line: [u8], word: Str) -> Bool {
  line.words().first() is some(first) and first == word
}

fn parse_command(words: [Str]) -> Command? {
  first = try words.first()
  Command.all.first_where(command => command.name.upper_ascii() == first)
}

fn parse_name(word: Str) -> Name {
  Name.of(word) else fail Rejection(:bad, "a name has 1 to 64 of a-z, 0-9 and -")
}

fn parse_number(word: Str) -> Int {
  word.parse_digits(10) else fail Rejection(:bad, "a plan or a job is named by its number")
}

fn parse_record_number(word: Str) -> Int {
  word.parse_digits(10) else fail Rejection(:bad, "a record is named by its number in HISTORY")
}

fn parse_length(word: Str) -> Length {
  if word.parse_digits(10) is some(number) and Length.of(number) is some(length) { return length }
  fail Rejection(:bad, "a length is 1 to {surface.max_distance} cm")
}

fn parse_span_or_all(word: Str) -> Span? {
  if word == "all" { none } else { parse_span(word) }
}

fn parse_span(word: Str) -> Span {
  claim if parse_pair(word) is some((start, end)) and start < end <= surface.max_distance {
    succeeds and result.start == start and result.end == end
  } else {
    fails
  }

  if parse_pair(word) is some((start, end)) and start < end <= surface.max_distance {
    return Span { start, end }
  }

  fail Rejection(:bad, "a span is start-end in whole cm, and starts before it ends")
}

// "3-3" is rejected, since it could mean either a thin line or the whole ring.
fn parse_arc(word: Str) -> Arc {
  claim if word == "all" {
    succeeds and every sector: Sector { result.has(sector) }
  } else if parse_pair(word) is some((from, to))
      and 1 <= from <= 12
      and 1 <= to <= 12
      and from != to {
    succeeds and every sector: Sector { result.has(sector) == is_between(sector, from, to) }
  } else {
    fails
  }

  if word == "all" { return surface.whole_ring }
  if parse_pair(word) is some((from, to)) and 1 <= from <= 12 and 1 <= to <= 12 and from != to {
    return Arc.between(from % 12, to % 12)
  }

  fail Rejection(:bad, "an arc is all, or from-to in two different hours of 1 to 12")
}

fn parse_pair(word: Str) -> (Int, Int)? {
  claim every first: Size, second: Size {
    if word == "{first}-{second}" { result == some((first, second)) }
  }

  (first, second) = word.cut('-')
  (try first.parse_digits(10), try (try second).parse_digits(10))
}

fn parse_time(word: Str) -> Moment {
  when = time.parse(word) else fail Rejection(:bad, "a time is written as 2026-03-01T02:30:00Z")

  // A leap second is parsed as the second after it, which could move a repair past later damage.
  if word.contains(":60") { fail Rejection(:bad, "a time can't be in a leap second") }
  when
}

fn parse_remedy(word: Str) -> Remedy {
  Remedy.all.first_where(remedy => remedy.word == word)
    else fail Rejection(:bad, "a repair is for crack, leak or crack,leak")
}

// ## A place that a client is sent reads back as the same place

pub proof fn arc_reads_back(arc: Arc) {
  claim every sector: Sector { parse_arc("{arc}").has(sector) == arc.has(sector) }
}

pub proof fn span_reads_back(span: Span) { claim parse_span("{span}") == span }
