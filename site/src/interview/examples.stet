// Claims to try, each of which shows off a different kind of outline.
import ../logic/wording { Phrase, capitalized, text_of, worded }
import ./inquiry { with_every_suggestion }
import ./proof { Proof }

pub data Example { title: Str, words: Str }

pub const examples: List<Example> = [
  Example { title: "Odd squares", words: "For every integer n, if n is odd, then n² is odd" },
  Example { title: "Even squares", words: "For every integer n, if n² is even, then n is even" },
  Example {
    title: "Two ways to be far from 0",
    words: "For every real number x, if x > 2 or x < −2, then x² > 4",
  },
  Example {
    title: "A limit",
    words: "For every ε > 0, there exists a natural number N such that for every n ≥ N, 1/n < ε",
  },
  Example {
    title: "Divisibility",
    words: "For all integers a, b and c, if a divides b and b divides c, then a divides c",
  },
  Example {
    title: "True or false?",
    words: "There exists a real number y such that for every real number x, x < y",
  },
]

pub fn Example.phrase(self) -> Phrase {
  capitalized(worded(with_every_suggestion(Proof.of_words(@words).claimed).formula))
}

// A proof that's under way, for the first screen.
pub fn showpiece() -> Proof {
  var proof = Proof.of_words(
    "For every ε > 0, there exists δ > 0 such that for every x, if |x − 2| < δ, then |3x − 6| < ε"
  )

  proof.claimed = with_every_suggestion(proof.claimed)
  if proof.lines().last() is some(line) { proof.pick(line.task.place, :direct) }
  if proof.lines().filter_map(line => line.gap).first() is some(gap) { proof.fill(gap, "ε/3") }
  proof
}

test "every example can be taken apart by its suggestions" {
  for example in examples {
    expect with_every_suggestion(Proof.of_words(example.words).claimed).first_unread() is none
    expect text_of(example.phrase()) == example.words
  }
}
