part of lines

// Proves that an answer's gap opens again when anything that leads to it changes. Nothing here
// runs.
import ./gaps { Answer }

// A line that leads to another, and the value that has been chosen on it, if any.
spec data Passed { task: Task, step: Step, words: Text, value: Text }

// `before` is the line that an answer was written on, in any claim and with any plan. The answer
// fills no gap unless its line, the lines that lead to it and their values all read as they did.
pub proof fn change_opens_the_gap(
  before: Line,
  formula: Formula,
  plan: Plan,
  answers: Answers,
  naturals: Naturals?,
  at: Size,
) {
  require lines_for(formula, plan, answers, naturals) returns _,
    at < lines_for(formula, plan, answers, naturals).size

  spec now = lines_for(formula, plan, answers, naturals)[at]

  require has_no_line_breaks(before), has_no_line_breaks(now)

  claim if before.gap is some(asked)
      and now.gap is some(gap)
      and answers.get(gap.key)?.basis == asked.basis
      and not reads_the_same(before, now) {
    gap.is_open()
  }

  if before.gap is some(asked) and now.gap is some(gap) and gap.basis == asked.basis {
    transcripts_differ(before.trail, before.words.bytes, now.trail, now.words.bytes)
  }
}

spec fn reads_the_same(a: Line, b: Line) -> Bool {
  a.words == b.words and are_same_rows(a.trail, b.trail)
}

spec fn are_same_rows(a: [Passed], b: [Passed]) -> Bool {
  a.size == b.size and every at in 0..a.size { row_for(a[at]) == row_for(b[at]) }
}

// All typed text is tidied onto one line.
spec fn has_no_line_breaks(line: Line) -> Bool {
  not line.words.bytes.has('\n') and every above in line.trail { not row_for(above).has('\n') }
}

spec fn passed(line: Line) -> Passed {
  value: Text = if line.gap?.status is some(:filled(text)) { text } else { "" }
  Passed { task: line.task, step: line.step, words: line.words, value }
}

spec fn row_for(above: Passed) -> [u8] { above.words.bytes + [' '] + above.value.bytes }

spec fn transcript(trail: [Passed]) -> [u8] {
  last = trail.last() else return []
  transcript(trail[..trail.size - 1]) + row_for(last) + ['\n']
}

spec fn route_of(trail: [Passed]) -> [(Task, Step)] { trail.map(above => (above.task, above.step)) }

// For each move of an outline, in order, the moves that lead down to it.
spec fn routes_in(outline: Outline, route: [(Task, Step)]) -> [[(Task, Step)]] {
  [route]
    + outline.parts.flat_map(part => routes_in(part, route + [(outline.task, outline.move.step)]))
}

// Each line's trail goes on from `start` through some of the same lines.
spec fn are_traced(lines: [Line], start: [Passed]) -> Bool {
  opaque
  every line in lines { extends(line.trail, start, lines) }
}

spec fn extends(trail: [Passed], start: [Passed], lines: [Line]) -> Bool {
  start.is_prefix_of(trail) and every at in start.size..trail.size {
    any line in lines { passed(line) == trail[at] }
  }
}

// Only an answer with the gap's own basis fills it, and an argument that has that basis always
// does.
spec fn is_answered_from(line: Line, answers: Answers) -> Bool {
  gap = line.gap else return true
  if gap.status is :filled(text) {
    answers.get(gap.key) == Answer { text, basis: gap.basis }
  } else {
    gap.need != :argument or answers.get(gap.key)?.basis != gap.basis
  }
}

proof fn stays_traced(lines: [Line], under: [Line], start: [Passed]) {
  require lines.size > 0, are_traced(lines, start), are_traced(under, start + [passed(lines[0])])
  claim are_traced(lines + under, start)
}

// A basis can be cut into rows in only one way.
proof fn transcripts_differ(a: [Passed], a_words: [u8], b: [Passed], b_words: [u8]) {
  require not a_words.has('\n'), every above in a { not row_for(above).has('\n') }
  require not b_words.has('\n'), every above in b { not row_for(above).has('\n') }
  require transcript(a) + a_words == transcript(b) + b_words
  claim a_words == b_words and are_same_rows(a, b)

  if a.last() is some(a_last) and b.last() is some(b_last) {
    (a_rest, b_rest) = (a[..a.size - 1], b[..b.size - 1])
    transcripts_differ(a_rest, row_for(a_last), b_rest, row_for(b_last))
  }
}
