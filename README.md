# How to Start This Proof

A web page for anyone who freezes before the first line of a proof. It takes a claim apart by asking
questions, and writes an indented outline of what to assume, what to choose and what remains to show.

1. **Take it apart.** Type a claim in words or symbols, or leave the box empty. The page asks for
   its outermost shape, offers a guess, and works inward. It can also write out a definition, such
   as that of "odd" or "divides". If one value may have to work for a letter that nothing
   introduces, the page asks whether that letter is given first.
2. **Pick an approach.** Direct, contrapositive, case by case, contradiction and induction are
   compared by the facts that each would give you.
3. **Fill the gaps** with your own mathematics, and copy or print the result.

The Negation tab shows the opposite claim flip by flip, and can outline a disproof. Proofs are kept
in your browser, and there's no server. The page checks the logic's structure, and **never checks
your mathematics**.

It's written in Stet, whose pages are experimental and have been tried mostly in Chromium.

    stet run --watch    # serves it at http://127.0.0.1:8080, with Node 22.15 or later
    stet test           # runs the tests, four of which need Chromium
    stet prove          # proves the claims
    stet release        # writes the site to site/dist

## The rules, and what's proved

The proofs are about a claim's structure, as the page has it after your answers, and about how that's
shown. They hold whatever its plain statements mean. All of them share these gaps:

- **Reading what you type is only tested.** That's turning it into symbols, and guessing its shape.
  A wrong guess can keep your words, as when "the sum of a, b and c" is split at its "and". So read
  both the claim at the top of the outline, and "Your claim, layer by layer" under it.
- **Finding the letters in your words is only tested,** both before and after they're renamed. So is
  telling which are fixed, which are functions, and which belong to a phrase such as "a unique y".
  The rules below don't reach a letter that's missed, as the A of "A complement" is.
- **A plain statement's opposite is taken to be right.** The page suggests one, such as "x ≥ 1" for
  "x < 1", and you can correct it.
- Nothing proves that the code never panics.

The faults that are known are under [Limits that the reviews found](#limits-that-the-reviews-found).

**Negating a claim flips its quantifiers and connectives correctly.** It's proved that a negation is
true exactly when the claim is false, that "for every" and "there exists" trade places, and that
"and" and "or" do too (`logic/truth.stet`, `logic/formula.stet`). It's proved that each step on the
Negation tab is right, and that following them in order gives the negation that's shown
(`interview/proofs/flips.stet`). The reason beside each step isn't covered.

It's proved that no opposite is suggested for a statement with two of the signs
= ≠ < > ≤ ≥ ∈ ∉ ⊆ ⊈ ≡ ≢ ∣ ∤, or with any of ∀ ∃ ∄ ∧ ∨ ¬ & ⇒ ⇐ ⇔ ↔ ⟹ ⟸ ⟺. It's proved too that being about
an integer changes the suggestion only for "… is even" and "… is odd" (`reading/opposites.stet`).
Telling what's an integer, and the rest of the suggestion, are only tested. So is the rule that a
suggested "odd" or "even" never makes a negation wrong, which is tried with whole numbers and halves.

**An opposite that you typed is never replaced while its statement's words stay the same.** Two parts
of this are proved. Choosing between "odd" and "not even" changes no statement's words, and no
opposite that the page has recorded as typed or as coming from an older proof
(`interview/parities.stet`). And when an edit takes a statement out of the claim's layers, its typed
opposite is held for as long as the claim has no statement with those words
(`interview/corrections.stet`). Recording an opposite as typed, finding and comparing the statements,
and giving the opposite back are only tested.

**Every open obligation appears as a gap.** It's proved that if what every gap asks for is true, so
is the claim (`outline/soundness.stet`). That includes checking that a chosen value is in range, and
that no case is missing. Conversely, if the claim is true then so is every gap, given the right
values, unless you add cases of your own or use "Use a fact". It's also proved that each step gets a
line, that each obligation's line has a gap, and that the adviser never says it's finished, nor the
count of gaps reaches 0, while one is open.

**An induction reaches its whole range, and is never circular.** It's proved that its base cases and
its step are enough for the claim, that a base case has no new fact in hand, and that the step for
k + 1 gets just what the claim says of k, or of each number from the first up to k
(`outline/proofs/induction.stet`). Finding the first number is only tested, and so is writing the
step's limits, such as "k ≥ 4" and "4 ≤ j ≤ k". The proof takes those to be right, and its integers
stop at 64 bits (`outline/integers.stet`).

It's proved that picking an induction changes nothing that you wrote in a gap, keeps your answer about
where the natural numbers start, and leaves the claim as it is unless the offer is one that changes it
(`interview/proof.stet`). Where it's offered, its warning and the change itself are only tested.

**An answer's gap opens again when something above it changes.** It's proved that an answer fills a
gap only while the gap's own line, every line that leads to it, and the values chosen on those lines
all read as they did when it was written (`outline/staleness.stet`). It's proved too that an argument
does fill its gap while they do (`outline/gaps.stet`). This goes by the lines' text. It's only tested
that the text names every fact that an argument can use, and has no line break. Another case or part
doesn't lead to a gap, so a change there leaves it filled.

**A chosen value depends only on variables introduced before it.** It's proved that a value is
accepted exactly when each name that's found in it is fixed from the start, or is introduced on a
line that leads to it (`outline/outline.stet`, `interview/filling.stet`). It's proved too that no
line shows a value that breaks this, even after the claim is edited (`outline/lines.stet`).

**You're asked about every letter in doubt before you choose a value.** "There is M such that
f(x) ≤ M" doesn't say whether x is given first, or one M has to work for every x. A letter is in doubt
like this if nothing introduces it, and each use of it is in the "such that" of a "there exists" that
you wrote. One that's only used as a function or a sequence, as f is here, isn't. It's proved that
just those letters are found, and that the adviser offers no approach or gap until each has an answer
(`interview/doubts.stet`, `interview/questions.stet`). It's proved that answering changes nothing that
you wrote in a gap and no approach, and that "given first" leaves the claim as it is
(`interview/proof.stet`). Telling your "there exists" from a definition's is only tested.

**A value that has to work for every x can't use x.** What's proved is that x is no longer fixed
after that answer, as long as x isn't also a variable elsewhere in the claim
(`interview/doubts.stet`). The rule also needs "for every x" to go after the value's "there exists",
and that's only tested.

**No name is reused within its scope.** It's proved that a change to the claim is refused exactly
when a quantifier, or a phrase such as "a unique y", would introduce a name inside that name's own
scope, or when the claim would be too large (`interview/claims.stet`). Such a phrase isn't refused in
a typed opposite or in "Kind of thing", where its letter is renamed instead. It's proved too that no
line of the outline introduces a name that's in scope. Where two parts of a claim both say k, the
second becomes k₁.

**What's shown means what's proved.** This has three parts.

- *Names.* It's proved that after any renaming each letter stands for the variable that it did, and
  no two variables are confused (`logic/likeness.stet`). So the claim, its negation, and each line's
  goal, facts, assumption and limit mean what they did (`outline/showing.stet`).
- *Numbers.* It's proved that an induction puts its number, or k + 1, in place of the right variable
  in every part, and that no quantifier takes over its k (`logic/numbering.stet`,
  `outline/showing.stet`). Writing the number into a plain statement, its opposite or a limit, with
  the right brackets and dots, is only tested.
- *Brackets.* It's proved that the brackets around connectives and quantifiers leave one way to read a
  sentence, and that it's the right one. So the page never writes "A and B or C"
  (`logic/grammar.stet`). Noticing that a plain statement needs brackets, as "x is 0 or 1" does, is
  only tested (`reading/clauses.stet`). So are the English for each connective and quantifier, and
  the brackets in a limit.

It's proved that a line which says "Show that", "Assume that" or "It follows that" ends with just that
wording (`outline/phrasing.stet`). The other lines, such as "Let", "Choose" and "Take", are only
tested.

**A saved claim still opens.** It's proved that one isn't turned away as long as its quantifiers reuse
no name and it isn't too large (`interview/claims.stet`). That it reads as it did, with its gaps still
filled, is only tested.

**Writing that no longer has a gap is listed under the outline, as set aside.** It's proved that the
list drops nothing that it's given, unless that still has a gap (`interview/set_aside.stet`). That
it's given all of your writing is only tested.

Everything else is only tested: the definitions, the advice on which approach looks easiest, the notes
and the indenting of each line, the rest of saving, undo, what's copied, and all that's drawn.

## What it takes for granted

- A name is one letter, with an optional number: n, ε or x₁. So x₁ is a name of its own, and a
  sequence's first term is written `x_{1}`. A note says so if x₁ is fixed and the claim introduces
  x, but a value may still use that x₁. A prime isn't part of a name, so f′ counts as using f.
  A raised, lowered or italic letter, as in 2ᵏ or 𝑛, is read as a plain one.
- "!=" is always ≠, even in "0!=1", so a factorial needs a space before an equals sign.
- A short run of letters in a formula is a product, so "ab" uses a and b. A longer run, or a common
  word, is a word. The outline shows each name in italics, so a wrong guess can be seen.
  - A value's products are found inside bars, brackets and a function's arguments just as outside
    them. A letter before a function that has an argument is a variable: "a ln 2" uses a, and "a max
    of f" doesn't.
  - A product of more than five letters is missed. So is one that could be English and has no
    operator beside it, as in "2 by" or "twice akn". Write "2by" or "2·akn".
  - "a" before a word is the article, unless the words are such as "is", "generates", "can", "over",
    "cubed" or "greater than", or the "a" follows "unique" or "every". So the variable is missed
    before a bare adjective, as in "with a even". "A" is an article only where a sentence starts.
- A letter that nothing introduces is fixed throughout. So are π, e and i, unless the claim
  uses them as variables. A value can't use any other letter, even as a dummy index, so a limit or
  a maximum has to be described in words.
- For a letter in doubt, "for every" goes right after the innermost "such that" that holds all its
  uses, or after each of several that have none around them all.
  - A letter is applied if a bracket or a subscript follows it directly, as in f(x), a_n, f′(x) or
    f⁻¹(x). So the c of "c(x + 1)" raises no doubt, though the f of "f²(x)" does, and so does π.
  - Only a "there exists" that's a layer of the claim raises a doubt. One that's left in a plain
    statement doesn't, and nor does one that only the negation has.
  - A definition's "there exists" counts as yours once you retype its words, and in a proof that was
    saved before the page asked this question.
  - A variable elsewhere with the same letter keeps the name that it was shown with, such as x₁.
  - "Given first" is forgotten if an edit takes its letter out of doubt.
  - In a hypothesis or under a "not", the negation keeps "for every x", as it should.
- A "not", ¬ or ~ before a quantifier denies it. The quantifier then ends at the first connective
  after which its letters aren't used, or at the end if it has an "if". So "¬∀x P(x) → Q" is an
  if-then, and "¬∀x P(x) → Q(x)" is a denial. No other ~ is read as "not".
- A letter in a size such as "n × n", or before a hyphenated word as in "k-regular", belongs to the
  kind, and is fixed unless the claim has introduced it. A size needs a noun after it, and an x is
  read as × only there, with spaces around it. "nxn", "n by n" and "degree n polynomial" are misread.
- "Between … and …" right after a variable is its limit. With no statement after it, as in "there is
  a prime p between n and 2n", it's the statement. No sentence is split at that "and".
- A plain statement's opposite is suggested by one rule. A symbol such as > or = is flipped only if
  the statement has just one relation and **no ordinary word**. A function's name, such as sin or gcd,
  isn't an ordinary word, and nor is "mod", or a short run that's shown in italics as a product.
  A lone "is" or "divides" is denied, unless the statement
  says "somewhere", "everywhere" or "often", or has a word such as "every" or "or", or a subject in
  words. Otherwise the page says "not (…)". "Even" and "odd" have [a rule of their own](#even-and-odd).
  An opposite that you type stays as you typed it, and the page warns if you change its statement.
  - Nothing is flipped in a statement with a logical sign, or with "implies", "iff", "nor" or
    "provided".
  - A relation in brackets counts, so "n! > 2^n (n ≥ 4)" has two, and so has "P(X > 0) = 1". So does
    one that has no opposite here, such as ≈, ⊂, → or a bar with no partner. A statement with a ± isn't
    flipped, and nor is a symbol in one with a "lim".
  - The page doesn't know what words mean, so "f is positive on A" becomes "f is not positive on A",
    which has to be read as denying the whole. "f is not zero at a point" has to be read so too, and
    so does a denial with "at least once". Other words that hide a quantifier, as "nowhere" does,
    can make a suggestion with "is" or "divides" wrong.
  - A flip takes both sides to be defined. And the opposite of "<" is "≥", which is right for numbers
    but not for every ordering, such as that of functions. So "H ≤ G" gets "H > G", which is wrong
    for subgroups.
  - A saved proof loses a suggestion that breaks the rule, and the gaps that relied on it open again.
- A plain statement, its opposite or an unread part gets brackets beside an "and", an "or" or an "if
  and only if" when it has logic of its own. That's a word such as "or", "if", "for" or "unique", a
  comma outside brackets, or an equation or inequality with words beside it, as in "f > 0 on A". After
  "if", only one with a condition of its own gets them.
  - A quantifier or a "then" reaches to the end of its sentence or its brackets.
  - The person's own brackets are taken to pair up. An unclosed one leaves the rest of a sentence
    whole.
  - If a line of a saved proof gains brackets, a new name or the "an" of "an n × n matrix", the gaps
    under it open again.
- A *count* says how many or how large: "a unique", "at most one", "there are three", "for no",
  "infinitely many", "all but finitely many", "sufficiently small", "large enough" and the like.
  It stays inside a plain statement, and the letter that it introduces belongs to that statement
  alone. So does the letter of a "for every" or "there exists" that's left in a plain statement or an
  opposite, and that of `Σ_{k=1}`, `lim_{n → ∞}`, `max_{k ≤ n}` or `{x : …}`. Such a letter isn't
  fixed, no value or case can use it, and it can't reuse a name from around the statement. A count
  in a quantifier's limit can't reuse that quantifier's name either.
  - The letter has to follow the count and its noun, as in "infinitely many primes p", or stand as in
    "for n large enough". So "infinitely many multiples of n" introduces nothing.
  - "When n is large enough" is about the n that's already there in the claim, if there is one.
    So are "for n ≥ 1", `max_n` and an integral's dn.
  - A count at the end covers an "and" or an "or" that uses its letter, but not an "if". A letter
    that's also used outside its statement is fixed out there, and the page warns of it.
  - Two letters that are introduced in one plain statement aren't compared with each other, so a
    letter that's bound twice there isn't refused.
  - A saved claim whose count reuses a name opens with that part to be answered again.
- **No other way of binding a letter is noticed** in a plain statement, such as the k of
  `{2k : k ∈ ℤ}`, the j of `Σ_{i < j}`, or the x of "x ↦ x²". Such a letter is listed as fixed, and a
  value may use it, so check the proof's first line.
- There's a definition on offer for "a unique" and "exactly one", if it's about one variable. The
  others are offered only for single terms, and so not for "A ⊆ B ⊆ C".
- Text for a gap is saved as it's typed. Text in the first box, a shape's form or the cases is lost
  on a reload or a click elsewhere until its button is pressed, and so are the readings of letters
  and the choices for an induction.
- A value for "Use a fact" is written over one that was chosen on the same line before. The old one
  is shown in the box first, and Undo brings it back.
- If one saved proof can't be read, none can. The first screen says so, and the browser's storage
  keeps a copy under "proofs.unread".
- A claim can have 120 parts, and the sides of an "if and only if" count twice. A "for every"
  that you ask for is a part too, and is refused if there's no room.

## How a sentence is read

- **An opening "For" with a kind and its letters means "For all",** as in "For integers a and b, …"
  or "For a prime p > 2, …". It doesn't with "some", with a word that picks a value out, such as
  "suitable", "certain" or "the", or with a count. Nor does it with no kind, as in "For n ≥ 1", or
  for a letter that the claim has already introduced. Write "For every" if that's what you mean.
- **An if-then stays in one plain statement with any words before it that the page can't read,** such
  as "In any group," or "Prove or disprove:". To take it apart, leave those words out, or write "For
  every group G, …". The "if" of "n > 0 if n > 1" has no "then", and starts the hypothesis.
- **"There exist no" and "There's no" deny,** as "There are no" and "There is no" do. Before a
  variable, "there's no" is written out as "there is no", with either apostrophe. Any other "there’s"
  with a curly apostrophe isn't read, so write "there is".
- **A sentence isn't split at the "or" of "than or equal to" or "equal to or".** Nor is it split at an
  "and" or an "or" right after words such as "the sum of a". Those are words that end in "of" and one
  term, such as a or 2n + 1, and have had no "is", "divides" or sign such as = since the last
  connective.
  - Any other phrase can still be cut in two, which gives false facts: "the sum of a, b and c is odd",
    "the sum of two integers a and b is odd", or "n is the sum of a and b and n > 0". Write it in
    symbols, or pick that layer and make it a plain statement.
  - The page knows no other verb, so "a and b are divisors of n and n > 0" isn't split. Put a comma
    before the "and" that joins two statements.

## An opposite that you type

It belongs to its statement's words. If you edit a layer above it, the words under that layer are
taken apart again, and the statement gets its opposite back when it turns up, even after a reload.
Only clearing the box, or Undo, brings the suggestion back.

- Those words are guessed to be one plain statement again, even if the page would have split them.
  If the guess leaves them inside a larger plain statement, split that, and the opposite returns.
- A statement that you take out and later write again gets its opposite back too.
- In a layer above it, a denied statement is shown as its opposite. After an edit there, those words
  are the statement, and the old statement is their opposite.
- Statements that read alike are told apart by their places in the claim. If an edit moves or removes
  one of them, check their opposites, since one may get another's.

## Even and odd

The opposite that's suggested for "n is even" is "n is odd", and for "n is odd" it's "n is even". The
same goes for an expression, such as 3n + 2 or ab. No other word has an opposite of its own, and a
statement that you wrote keeps its words, so the opposite of "n is not even" is "n is even".

- **That's only where your claim says that each letter is an integer.** A function or a real number
  can be neither even nor odd, so there "odd" would make the negation wrong. The page never guesses.
  So in "if n² is even, then n is even" it suggests "not even", and you can type the other word, or
  start with "For every integer n".
  - A letter's kind or limit can say so: an integer, a natural or whole number, a prime, an even, odd
    or composite number, a perfect square, ∈ ℤ, ∈ ℕ or "in Z". A Z or an N that the claim doesn't
    introduce is taken for ℤ or ℕ.
  - So can a hypothesis, such as "If n is an integer", "If a and b are integers" or "Suppose x ∈ Z",
    by itself or as a part of an "and". It counts on both sides of the if-then that has it, and nowhere
    else.
  - A bare lower limit such as "n ≥ 1" doesn't say so. Nor does one side of an "or", or an adjective
    alone, as in "n is odd" or "p is prime".
  - An expression is an integer if it's made of those and of whole numbers, with + − · ! | |,
    brackets, dots, gcd, lcm, min, max, mod and powers. An exponent can't have a minus, or a letter
    that may be negative. So n/2, n(n + 1)/2, √n, f(n), a_n and 2^(n − 1) aren't known to be integers.
    Nor is a product that's read as a word, such as "by" or "amn" before "is". As with any flip, the
    expression is taken to be defined, which n! isn't for a negative n.
- The suggestion follows the claim. Change "integer n" to "real number n", and "n is odd" goes back
  to "n is not even". An opposite that you typed never changes.
- A saved proof opens as it was. One from before "odd" was suggested keeps each "not even" and "not
  odd" until you answer that plain statement again. One in which a letter was guessed to be an integer
  keeps its "odd", even a wrong one, until you answer any layer again. The gaps under a line that then
  reads differently open again.
- The suggestion takes it as known that each integer is even or odd, and not both. To prove that
  itself, type "n is not even" as the opposite.

## Induction, and its limits

- It's offered under a "Let n" whose range is all the integers from some number on: a natural number
  (or ∈ ℕ), a positive or nonnegative integer, or an integer (or ∈ ℤ) with a lower limit. Where
  several of these give a start, the latest counts.
  - The limit has to be a whole number in figures, as in "≥ 4", "> −3", "with 4 ≤ n" or "greater than
    3". There's no offer for "≥ m", "> 2.5", "≥ 10²", "∈ ℤ⁺", a "whole number", any further
    condition, or a number beyond about ±9·10¹⁸.
  - An if-then isn't a limit. So "for every integer n, if n ≥ 4, then …" gets no offer. Nor does
    "n ≥ m" in a base case of an induction on m, where it reads "n ≥ 1".
  - With no kind, or with "in N", only n, m and k get the offer, and picking it changes that one
    quantifier of the claim. There's none if the claim introduces N itself.
  - The step's own k gets no offer. A variable further in does.
- You're asked whether the natural numbers start at 0 or 1 the first time that it changes a base
  case, even if an edit is what makes it matter. The answer holds for the proof and its disproof, and
  only Undo takes it back. Each induction that relies on it says so.
- It's ordinary or strong, with one to four base cases. The step goes up by one, and there's no
  downward or structural induction.
- The step's letters are k and j, or others if the statement, a fact or a line above uses those.
  Under the induction, n can't be used, and a fact's own n is introduced as n₁. Each base case and
  the step ask for an approach of their own.
- Writing a number in simplifies nothing. k + 1 or a negative number gets brackets unless it stands
  alone, a number gets a "·" or brackets where it would run into its neighbour, and a subscript gets
  braces. It goes by the names that are found, so an n that's taken for part of a word stays.
  - A dot never cuts an argument or a divisor in two, so "cos nx" becomes "cos (1·x)", and "1/2n"
    becomes "1/2(1)", which is as unclear as it was. A tower such as "2^2^n" is drawn on one level,
    so bracket its exponent.
  - English isn't adjusted, as in "an 3-gon" or "1 elements".
- The page doesn't know what dots stand for. A base case with dots has a note that they may stand
  for fewer terms than are written. Type them as "..." or "…", since `\cdots` stays as it's typed,
  and its letters may be listed as fixed.
- `\sum`, `\prod` and `\mathbb{N}` become Σ, Π and ℕ as they're typed, and likewise ℤ, ℚ, ℝ and ℂ. An
  older proof keeps them as they were until that part is answered again.
- If an edit means that the induction no longer fits, n is arbitrary again. The induction comes back
  if a later edit makes it fit.

## Limits that the reviews found

The page doesn't warn of these. [REVIEWS.md](REVIEWS.md) has an input for each.

| If you write | The page | Instead |
|-|-|-|
| "..." at the end of a statement, as in "x = 0.333..." | drops the dots | Type "…" |
| "There exist arbitrarily large primes p …" | asks for just one p | Write "For every N, there exists a prime p > N …" |
| `<==>`, `<-->` or `==>`, in a claim or an argument | garbles it, and never asks for the converse | Type `<=>` or `=>` |
| A variable called ℓ, ϑ, ɛ or "Epsilon" | misses it, so an earlier value may use it | Use l, θ or "eps" |
| A claim of over 600 characters, or an argument of over 4,000 | cuts off the rest | Keep it shorter, and prove a piece as a claim of its own |
| A number with a comma, as in "n ≥ 10,000" | reads n ≥ 10 | Write 10000 |
| "Every prime > 2 is odd" | takes the p of "prime" for the variable | Name it: "Every prime p > 2 is odd" |
| "tau", "rho", "Delta" or `\kappa` for a variable | takes its first letter, and leaves the rest | Type τ, ρ, Δ or κ itself |
| "there exists N(eps)" or "N_eps" | leaves the ε in the statement | Write N. The outline says what it may depend on |
| A value such as "A complement" or "A union {0}" | takes the A for an article, so it may be a later variable | Write "the complement of A" or "A ∪ {0}" |
| "0!=1", in a claim or an argument | writes 0≠1 | Write "0! = 1" |
| "k2^k" or "3x4", in a claim or an argument | makes the digit a subscript | Write `k*2^k` or `3*4` |
| A tower, such as "2^2^3" | writes 2²³ | Write "2^(2^3)" |
| A derivative, such as "f^(n)(x)" | draws it as the power fⁿ(x) | Write `f^{(n)}(x)` |
| "nln(x)" | takes it for a product, so an induction changes the n of "ln" | Write "n ln(x)" |
| "H ≤ G" for subgroups | suggests the opposite "H > G" | Type the opposite yourself |
| "For every integer n that is odd, …" | leaves "that is odd" in the statement | Write "For every odd integer n, …" |
| "Every integer n ≥ 2 can be written …" | takes all that follows n for its limit | Write "For every integer n ≥ 2, n can be written …" |
| "If a_n -> L and b_n -> M, then …" | reads an arrow as "implies" | Bracket each limit, or write "converges to" |
| "Not both P and Q" | denies only P | Write "Not (P and Q)" |
| "There exist primes p < q …" | chooses only p, and leaves q fixed | Write "There exist primes p and q such that p < q and …" |
| "If n is prime, then n is odd", to disprove it | keeps n fixed, and asks for no counterexample | Start with "For every integer n" |

## The code

| In site/src | |
|-|-|
| notation/ | Tidies typed mathematics, finds its names, counts and indexes, and writes numbers in |
| logic/ | Formulas: their negation, their meaning, their names and their English |
| reading/ | Guesses a sentence's shape and its opposite, and finds the logic left in it, a range's first number and what's an integer |
| outline/ | The rules of inference, the outline that they grow, and its proofs |
| interview/ | The questions, the checks on their answers, and the opposites that are held through an edit |
| desk.stet, views/ | The page's state, and what it draws |

The page uses Stet's look, icons, tabs, dialog, toasts, shortcuts, storage and extra/undo. It leaves
extra/tree_view, since the outline and the claim's layers are read whole, in order, and never fold.
It leaves extra/data_table, since the negation's flips are steps that mustn't be sorted or filtered,
and extra/panes, since the two columns scroll as one page and stack on a phone.
