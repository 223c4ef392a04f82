// A value that changes in steps along a tunnel, and the overlay of two such values.
import ./surface { Distance, Span }

pub data Step<T> { start: Distance, value: T }

// Each step's value holds from its start until the next step's. The first starts at the portal.
pub type Profile<T: Copy + Owned> { pub readonly steps: List<Step<T>> }
  claim @steps.size > 0 and @steps[0].start == 0 and is_rising(@steps)

pub spec fn is_rising<T: Copy + Owned>(steps: [Step<T>]) -> Bool {
  every i in 0..steps.size, j in 0..steps.size {
    if i < j { steps[i].start < steps[j].start }
  }
}

// This is never none for a Profile's steps and a Distance.
pub spec fn value_at<T: Copy + Owned>(steps: [Step<T>], x: Int) -> T? {
  last = steps.last() else return none
  if last.start <= x { last.value } else { value_at(steps[..steps.size - 1], x) }
}

// A step's value holds until the next step.
pub proof fn step_holds<T: Copy + Owned>(steps: [Step<T>], i: Int) {
  require is_rising(steps), 0 <= i < steps.size
  claim every x: Distance {
    if steps[i].start <= x and (i + 1 == steps.size or x < steps[i + 1].start) {
      value_at(steps, x) == some(steps[i].value)
    }
  }

  if i + 1 < steps.size { step_holds(steps[..steps.size - 1], i) }
}

pub fn constant<T: Copy + Owned + Equal>(value: T) -> Profile<T> {
  claim every x: Distance { value_at(result.steps, x) == some(value) }

  Profile { steps: [Step { start: 0, value }] }
}

// Returns a profile that has one value in a span, and another everywhere else.
pub fn patch<T: Copy + Owned + Equal>(span: Span, inside: T, outside: T) -> Profile<T> {
  claim every x: Distance {
    value_at(result.steps, x) == some(if span.start <= x < span.end { inside } else { outside })
  }

  var steps = List<Step<T>>()
  if span.start > 0 { steps.push(Step { start: 0, value: outside }) }
  steps.push(Step { start: span.start, value: inside })
  steps.push(Step { start: span.end, value: outside })
  Profile { steps }
}

// Cuts both profiles at every boundary of either, and combines their values in each piece.
// Neighbors that come out equal are joined.
pub fn overlay<A: Copy + Owned + Equal, B: Copy + Owned + Equal, T: Copy + Owned + Equal>(
  left: Profile<A>,
  right: Profile<B>,
  combine: pure fn(A, B) -> T,
) -> Profile<T> {
  claim every x: Distance {
    value_at(left.steps, x) is some(a)
      and value_at(right.steps, x) is some(b)
      and value_at(result.steps, x) == some(combine(a, b))
  }

  var steps = List<Step<T>>(), i = 0, j = 0, start = 0
  while start <= surface.max_distance {
    invariant 0 <= start and is_rising(steps)
    invariant every step in steps { step.start < start }
    invariant if start == 0 { steps.size == 0 } else { steps.size > 0 and steps[0].start == 0 }
    invariant if start <= surface.max_distance {
      0 <= i < left.steps.size
        and left.steps[i].start <= start < left.end_of(i)
        and 0 <= j < right.steps.size
        and right.steps[j].start <= start < right.end_of(j)
    }

    invariant every x: Distance {
      if x < start {
        value_at(left.steps, x) is some(a)
          and value_at(right.steps, x) is some(b)
          and value_at(steps, x) == some(combine(a, b))
      }
    }

    proof step_holds(left.steps, i)
    proof step_holds(right.steps, j)
    value = combine(left.steps[i].value, right.steps[j].value)
    if steps.is_empty() or steps[steps.size - 1].value != value {
      steps.push(Step { start, value })
    }

    (left_end, right_end) = (left.end_of(i), right.end_of(j))
    start = min(left_end, right_end)
    if left_end == start { i += 1 }
    if right_end == start { j += 1 }
  }

  Profile { steps }
}

// Neighbors that come out equal are joined.
pub fn map<A: Copy + Owned + Equal, T: Copy + Owned + Equal>(
  source: Profile<A>,
  convert: pure fn(A) -> T,
) -> Profile<T> {
  claim every x: Distance {
    value_at(source.steps, x) is some(a) and value_at(result.steps, x) == some(convert(a))
  }

  overlay(source, constant(true), (value, _) => convert(value))
}

pub data Piece<T> { span: Span, value: T }

// Cuts a span wherever a step starts. This doesn't read the steps outside it.
pub fn pieces_in<T: Copy + Owned + Equal>(source: Profile<T>, span: Span) -> List<Piece<T>> {
  claim every x: Distance {
    result.count(piece => piece.span.has(x)) == if span.has(x) { 1 } else { 0 }
  }

  claim every piece in result, x: Distance {
    if piece.span.has(x) { value_at(source.steps, x) == some(piece.value) }
  }

  var pieces = List<Piece<T>>(), start = span.start
  var index = source.steps.partition_point(step => step.start <= span.start) - 1
  while start < span.end {
    invariant if start < span.end {
      0 <= index < source.steps.size and source.steps[index].start <= start < source.end_of(index)
    }

    invariant every x: Distance {
      pieces.count(piece => piece.span.has(x)) == if span.start <= x < start { 1 } else { 0 }
    }

    proof step_holds(source.steps, index)
    end = min(source.end_of(index), span.end)
    pieces.push(Piece { span: Span { start, end }, value: source.steps[index].value })
    start = end
    index += 1
  }

  pieces
}

// Returns where a step ends. The last one goes on past the end of any tunnel.
pub fn Profile.end_of(self, index: Size) -> Int {
  if index + 1 < @steps.size { @steps[index + 1].start } else { surface.max_distance + 1 }
}
