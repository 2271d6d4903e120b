// Finds the phrases that hold a sentence together.

// None of these is in the first bound of a "between".
const bound_endings: List<Str> = [
  " and ", " is ", " are ", " has ", ",", "=", "≠", "<", ">", "≤", "≥",
]

// Where a phrase starts and ends, in bytes.
pub data Mark { start: Int, end: Int }

pub fn Mark.before(self, text: Str) -> Text { text[..@start].trim().trim_suffix(",") }
pub fn Mark.after(self, text: Str) -> Text { text[@end..].trim() }

// Each place outside all brackets where one of the phrases stands, in either case.
pub fn marks(text: Str, phrases: [Str]) -> List<Mark> {
  lower = text.lower_ascii()
  var found = List<Mark>(), depth = 0
  for at, byte in lower.bytes {
    if depth == 0 and phrases.first_where(it => lower.bytes[at..].starts_with(it)) is some(phrase) {
      found.push(Mark { start: at, end: at + phrase.size })
    }

    depth += depth_change(byte)
  }

  found
}

// The same, but for the "and" of "between a and b", which joins no statements and no variables.
pub fn joining_marks(text: Str, phrases: [Str]) -> List<Mark> {
  marks(text, phrases).filter(mark => not is_in_between(text, mark))
}

fn is_in_between(text: Str, mark: Mark) -> Bool {
  before = text[..mark.start].lower_ascii()
  if not text[mark.start..mark.end].equals_no_case_ascii(" and ") { return false }
  if not before.contains("between ") { return false }
  last = marks(before, ["between "] + bound_endings).last() else return false
  before[last.start..last.end] == "between "
}

// What follows the first of the phrases that the text starts with.
pub fn after_opening(text: Str, phrases: [Str]) -> Text? {
  lower = text.lower_ascii()
  phrase = try phrases.first_where(it => lower.starts_with(it))
  text[phrase.size..].trim()
}

// What's inside a pair of brackets, if they enclose the whole text.
pub fn inside_brackets(text: Str) -> Text? {
  if text.get(0) is not some('(' | '[') { return none }
  var depth = 0
  for at, byte in text.bytes {
    depth += depth_change(byte)
    if depth == 0 {
      return if at == text.size - 1 { some(text[1..at].trim()) } else { none }
    }
  }

  none
}

// The text without the brackets that begin a clause, as in "not (…) or (…)", or what's in them.
pub fn outside_clauses(text: Str) -> Text {
  var kept = List<u8>(), depth = 0
  for at, byte in text.bytes {
    is_clause =
      byte == '(' and (at == 0 or ["not ", "and ", "or "].any(it => text.bytes[..at].ends_with(it)))
    if depth == 0 and not is_clause { kept.push(byte) } else { depth += depth_change(byte) }
  }

  kept.utf8_lossy()
}

// Any bracket closes any other, as in the interval [0, 1).
table depth_change(byte: u8) -> Int {
  '(' or '[' or '{' => 1
  ')' or ']' or '}' => -1
  else              => 0
}
