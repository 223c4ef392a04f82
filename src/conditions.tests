fn read(text: Str) -> Condition { parse(text.words().list()) }

fn blank_cell() -> Cell { cells.survey([], 0).steps[0].value }

test "not binds more tightly than and, which binds more tightly than or" {
  expect read("wet or not cracked and lining=brick")
    == :either(:open(:leak), :both(:negated(:open(:crack)), :lined_with("brick")))
  expect read("not(ever-wet or ever-cracked)and ever-repaired")
    == :both(:negated(:either(:observed(:leak), :observed(:crack))), :repaired)
}

test "a malformed condition is rejected" {
  text = each("", "damp", "wet cracked", "wet and", "(wet", "wet)", "()", "not", "lining=", "WET")
  expect read(text) fails Rejection { reason: :bad, .. }
}

test "a rejection says where the mistake is" {
  expect read("(wet or cracked wet") fails Rejection {
    reason: :bad,
    detail: "word 5 of the condition should be )",
  }
}

test "a condition may nest as deeply as its size allows" {
  expect not read("not ".repeat(max_tokens - 2) + "wet").matches(blank_cell())
  expect read("not ".repeat(max_tokens - 1) + "wet").matches(blank_cell())
  expect read("not ".repeat(max_tokens) + "wet") fails Rejection { reason: :bad, .. }
  expect read("(".repeat(4_000)) fails Rejection { reason: :bad, .. }
}
