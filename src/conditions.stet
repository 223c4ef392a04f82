// What a query asks of each place, as in "wet and cracked and not lining=brick".
import ./cells { Cell }
import ./names { Name }
import ./records { Defect, Record }
import ./rejection { Rejection }
import ./surface { Distance, Sector }

// This bounds the work for each cell, and how deeply a condition can nest.
pub const max_tokens = 200

pub type Condition =
  | open(Defect)
  | observed(Defect)
  | repaired
  | lined_with(Name)
  | negated(Condition)
  | both(Condition, Condition)
  | either(Condition, Condition)

pub const unrepaired: Condition = :either(:open(:crack), :open(:leak))

// What a condition means, in terms of the records themselves.
pub spec fn Condition.holds(self, all: [Record], x: Distance, sector: Sector) -> Bool {
  match self {
    :open(defect) => records.is_open(all, defect, x, sector)
    :observed(defect) => records.was_observed(all, defect, x, sector)
    :repaired => records.was_repaired(all, x, sector)
    :lined_with(name) => records.is_lined_with(all, name, x, sector)
    :negated(inner) => not inner.holds(all, x, sector)
    :both(a, b) => a.holds(all, x, sector) and b.holds(all, x, sector)
    :either(a, b) => a.holds(all, x, sector) or b.holds(all, x, sector)
  }
}

pub fn Condition.matches(self, cell: Cell) -> Bool {
  claim every all: [Record], x: Distance, sector: Sector {
    if cell.sums_up(all, x, sector) { result == @holds(all, x, sector) }
  }

  match self {
    :open(defect) => cell.is_open(defect)
    :observed(defect) => cell.was_observed(defect)
    :repaired => cell.was_repaired()
    :lined_with(name) => cell.is_lined_with(name)
    :negated(inner) => not inner.matches(cell)
    :both(a, b) => a.matches(cell) and b.matches(cell)
    :either(a, b) => a.matches(cell) or b.matches(cell)
  }
}

pub spec fn Condition.names(self, lining: Name) -> Bool {
  match self {
    :lined_with(name) => name == lining
    :negated(inner) => inner.names(lining)
    :both(a, b) | :either(a, b) => a.names(lining) or b.names(lining)
    :open(_) | :observed(_) | :repaired => false
  }
}

// Returns the linings that it names, in the order written.
pub fn Condition.linings(self) -> List<Name> {
  claim every name: Name { result.has(name) == @names(name) }

  match self {
    :lined_with(name) => [name]
    :negated(inner) => inner.linings()
    :both(a, b) | :either(a, b) => a.linings() + b.linings()
    :open(_) | :observed(_) | :repaired => []
  }
}

// ## Parsing

// `not` binds most tightly, then `and`, and then `or`. Parentheses need no spaces around them.
pub fn parse(words: [Str]) -> Condition {
  spaced = words.join(" ").replace("(", " ( ").replace(")", " ) ")
  var parser = Parser { tokens: spaced.words().list() }
  if parser.tokens.size > max_tokens {
    fail Rejection(:bad, "a condition has at most {max_tokens} words and parentheses")
  }

  condition = parser.parse_or()
  if parser.at < parser.tokens.size { fail parser.expected("`and` or `or`") }
  condition
}

type Parser { tokens: List<Str>, at: Size = 0 }

// allow(may-not-terminate): each level of nesting takes a token, and there are at most max_tokens.
fn Parser.parse_or(edit self) -> Condition {
  var condition = @parse_and()
  while @eat("or") { condition = :either(condition, @parse_and()) }
  condition
}

fn Parser.parse_and(edit self) -> Condition {
  var condition = @parse_operand()
  while @eat("and") { condition = :both(condition, @parse_operand()) }
  condition
}

fn Parser.parse_operand(edit self) -> Condition {
  if @eat("not") { return :negated(@parse_operand()) }
  if @eat("(") {
    inner = @parse_or()
    if not @eat(")") { fail @expected(")") }
    return inner
  }

  term = @next_term() else fail @expected("a term such as wet, cracked or lining=brick")
  @at += 1
  term
}

fn Parser.next_term(self) -> Condition? {
  token = try @tokens.get(@at)
  match token {
    "cracked" => :open(:crack)
    "wet" => :open(:leak)
    "unrepaired" => unrepaired
    "ever-cracked" => :observed(:crack)
    "ever-wet" => :observed(:leak)
    "ever-repaired" => :repaired
    else => :lined_with(try Name.of(try token.strip_prefix("lining=")))
  }
}

fn Parser.eat(edit self, token: Str) -> Bool {
  is_next = @tokens.get(@at) == token
  if is_next { @at += 1 }
  is_next
}

fn Parser.expected(self, what: Str) -> Rejection {
  Rejection(:bad, "word {@at + 1} of the condition should be {what}")
}
