# How to Start This Proof

This is a web page for anyone who freezes before the first line of a proof. It takes your claim apart
by asking questions, and writes an indented outline of what to assume, what to choose and what remains
to show. You fill in the gaps. The page checks the logic's structure, and **never checks your
mathematics**.

## Start the page

You need Stet, and Node 22.15 or later. Run this command in this folder, and then open
http://127.0.0.1:8080 in your browser.

    stet run --watch

Your proofs are kept in your browser, and nothing is sent anywhere. Stet's pages are experimental, and
have been tried mostly in Chromium.

## Outline one claim

1. Type `For every integer n, if n^2 is even, then n is even` in the box, and press **Take it apart**.
2. The page guesses that the claim's outermost shape is "For every". Press **Guess the rest for me**,
   which accepts that guess and the ones inside it.
3. The page compares the approaches by the facts that each would give you. Press **Contrapositive**,
   which is marked "Looks easiest".
4. Press **Copy**, and you get this outline.

```text
Claim. For every integer n, if n² is even, then n is even.

Proof.
Let n be an arbitrary integer.
  Prove the contrapositive: if n is odd, then n² is odd.
  Assume that n is odd.
    Show that n² is odd.
      [GAP]
```

The gap is where your own mathematics goes. Type it under "Your argument" and press **Fill the gap**.
Once every gap is filled, the outline ends with ∎, and you can copy or print it.

You can also check each guess in turn with **That’s right**, or leave the first box empty and build a
claim from your answers alone. The other approaches are direct, case by case, contradiction and
induction. The **Negation** tab shows the opposite claim flip by flip, and can outline a disproof.

## What's proved, and what's only tested

[SPEC.md](SPEC.md) has four rules. The compiler proves each of them for a claim's structure, as the
page has it after your answers.

- **A chosen value depends only on variables introduced before it.** It's proved that a value is
  accepted just when each letter that's found in it is fixed or was introduced earlier. Finding the
  letters is only tested.
- **No name is reused within its scope.** It's proved that neither the claim's quantifiers nor the
  outline's lines introduce a name that's already in scope. Noticing a name that a plain statement
  introduces for itself, as "a unique y" does, is only tested.
- **Negating a claim flips its quantifiers and connectives correctly.** It's proved that they flip, and
  that the negation is true exactly when the claim is false. That takes each plain statement's opposite
  to be right, and suggesting one, such as "x ≥ 1" for "x < 1", is mostly only tested.
- **Every open obligation appears as a gap.** It's proved that the claim is true if what every gap
  asks for is true, and that the page never says it's finished while a gap is open. Drawing and copying
  the outline are only tested.

Reading what you type is only tested too, and [it can go wrong](#inputs-that-the-page-gets-wrong). A
wrong guess can even keep all your words. So read both the claim at the top of the outline, and "Your
claim, layer by layer" under it. Pick a layer there to correct it.

The rest of this file has the detail, by subject:
[sentences](#how-a-sentence-is-read), [letters](#letters), [opposites](#opposites),
[brackets](#brackets), [definitions](#definitions), [induction](#induction), [saving](#saving),
[sizes](#sizes), [inputs that go wrong](#inputs-that-the-page-gets-wrong),
[the proofs](#the-proofs-in-detail) and [the code](#the-code).

## How a sentence is read

A *plain statement* is a part that has no logic left to take apart. In "for every real number ε > 0",
the *kind* is "real number" and the *limit* is "> 0".

### Quantifiers

- An opening "For" with a kind and its letters means "For all", as in "For integers a and b, …" or
  "For a prime p > 2, …". It doesn't with "some", with a word that picks a value out, such as
  "suitable", "certain" or "the", or with a count. Nor does it with no kind, as in "For n ≥ 1", or
  for a letter that the claim has already introduced. Write "For every" if that's what you mean.
- A letter in a size such as "n × n", or before a hyphenated word as in "k-regular", belongs to the
  kind, and is fixed unless the claim has introduced it. A size needs a noun after it, and an x is
  read as × only there, with spaces around it. "nxn", "n by n" and "degree n polynomial" are misread.
- "Between … and …" right after a variable is its limit. With no statement after it, as in "there is
  a prime p between n and 2n", it's the statement. No sentence is split at that "and".

### Denials

- A "not", ¬ or ~ before a quantifier denies it. The quantifier then ends at the first connective
  after which its letters aren't used, or at the end if it has an "if". So "¬∀x P(x) → Q" is an
  if-then, and "¬∀x P(x) → Q(x)" is a denial. No other ~ is read as "not".
- "There exist no" and "There's no" deny, as "There are no" and "There is no" do. Before a variable,
  "there's no" is written out as "there is no", with either apostrophe. Any other "there’s" with a
  curly apostrophe isn't read, so write "there is".

### Connectives

- An if-then stays in one plain statement with any words before it that the page can't read, such as
  "In any group," or "Prove or disprove:". To take it apart, leave those words out, or write "For
  every group G, …". The "if" of "n > 0 if n > 1" has no "then", and starts the hypothesis.
- A sentence isn't split at the "or" of "than or equal to" or "equal to or". Nor is it split at an
  "and" or an "or" right after words such as "the sum of a". Those are words that end in "of" and one
  term, such as a or 2n + 1, and have had no "is", "divides" or sign such as = since the last
  connective.
  - Any other phrase can still be cut in two, which gives false facts. That happens to "the sum of a,
    b and c is odd", "the sum of two integers a and b is odd" and "n is the sum of a and b and n > 0".
    Write it in symbols, or pick that layer and make it a plain statement.
  - The page knows no other verb, so "a and b are divisors of n and n > 0" isn't split. Put a comma
    before the "and" that joins two statements.

## Letters

### What counts as a name

- A name is one letter with an optional number, such as n, ε or x₁. So x₁ is a name of its own, and a
  sequence's first term is written `x_{1}`. A note says so if x₁ is fixed and the claim introduces
  x, but a value may still use that x₁. A prime isn't part of a name, so f′ counts as using f.
  A raised, lowered or italic letter, as in 2ᵏ or 𝑛, is read as a plain one.
- A short run of letters in a formula is a product, so "ab" uses a and b. A longer run, or a common
  word, is a word. The outline shows each name in italics, so a wrong guess can be seen.
  - A value's products are found inside bars, brackets and a function's arguments just as outside
    them. A letter before a function that has an argument is a variable, so "a ln 2" uses a, and "a
    max of f" doesn't.
  - A product of more than five letters is missed. So is one that could be English and has no
    operator beside it, as in "2 by" or "twice akn". Write "2by" or "2·akn".
  - An "a" before a word is the article, unless the words are such as "is", "generates", "can", "over",
    "cubed" or "greater than", or the "a" follows "unique" or "every". So the variable is missed
    before a bare adjective, as in "with a even". "A" is an article only where a sentence starts.
- `\sum`, `\prod` and `\mathbb{N}` become Σ, Π and ℕ as they're typed, and likewise for ℤ, ℚ, ℝ and ℂ.

### Fixed letters

A letter that nothing introduces is fixed throughout. So are π, e and i, unless the claim uses them as
variables. A value can use the fixed letters and the variables before it. It can't use any other
letter, even as a dummy index, so a limit or a maximum has to be described in words.

### Letters in doubt

"There is M such that f(x) ≤ M" doesn't say whether x is given first, or one M has to work for every
x. So the page asks, before you pick an approach or a value. A letter is in doubt like this if nothing
introduces it, and each use of it is in the "such that" of a "there exists" that you wrote.

- A letter that's only applied, as f is here, isn't in doubt. It's applied if a bracket or a subscript
  follows it directly, as in f(x), a_n, f′(x) or f⁻¹(x). So the c of "c(x + 1)" raises no doubt, though
  the f of "f²(x)" does, and so does π.
- Only a "there exists" that's a layer of the claim raises a doubt. One that's left in a plain
  statement doesn't, and nor does one that only the negation has.
- A definition's "there exists" counts as yours once you retype its words.
- If one value has to work for every x, "for every x" goes right after the innermost "such that" that
  holds all its uses, or after each of several that have none around them all. In a hypothesis or under
  a "not", the negation keeps "for every x", as it should.
- A variable elsewhere with the same letter keeps the name that it was shown with, such as x₁.
- "Given first" is forgotten if an edit takes its letter out of doubt.

### Letters that a plain statement introduces

A *count* says how many or how large. "A unique", "at most one", "there are three", "for no",
"infinitely many", "all but finitely many", "sufficiently small" and "large enough" are all counts. A
count stays inside a plain statement, and the letter that it introduces belongs to that statement
alone. So does the letter of a "for every" or "there exists" that's left in a plain statement or an
opposite, and that of `Σ_{k=1}`, `lim_{n → ∞}`, `max_{k ≤ n}` or `{x : …}`.

- Such a letter isn't fixed, no value or case can use it, and it can't reuse a name from around the
  statement. A count in a quantifier's limit can't reuse that quantifier's name either. In a typed
  opposite or in "Kind of thing", a reused name isn't refused, and is renamed instead.
- The letter has to follow the count and its noun, as in "infinitely many primes p", or stand as in
  "for n large enough". So "infinitely many multiples of n" introduces nothing.
- "When n is large enough" is about the n that's already there in the claim, if there is one.
  So are "for n ≥ 1", `max_n` and an integral's dn.
- A count at the end covers an "and" or an "or" that uses its letter, but not an "if". A letter
  that's also used outside its statement is fixed out there, and the page warns of it.
- Two letters that are introduced in one plain statement aren't compared with each other, so a
  letter that's bound twice there isn't refused.
- **No other way of binding a letter is noticed,** such as the k of `{2k : k ∈ ℤ}`, the j of
  `Σ_{i < j}`, or the x of "x ↦ x²". Such a letter is listed as fixed, and a value may use it, so check
  the proof's first line.

## Opposites

A plain statement's *opposite* is how its negation reads. The page suggests one, and you can type your
own in its place.

### The opposite that's suggested

A symbol such as > or = is flipped only if the statement has just one relation and **no ordinary
word**. A function's name, such as sin or gcd, isn't an ordinary word, and nor is "mod", or a short run
that's shown in italics as a product. A lone "is" or "divides" is denied, unless the statement says
"somewhere", "everywhere" or "often", or has a word such as "every" or "or", or a subject in words.
Otherwise the page says "not (…)".

- Nothing is flipped in a statement with a logical sign or a ±, or with "implies", "iff", "nor" or
  "provided". Nor is a symbol flipped in one with a "lim".
- A relation in brackets counts, so "n! > 2^n (n ≥ 4)" has two, and so has "P(X > 0) = 1". So does
  one that has no opposite here, such as ≈, ⊂, → or a bar with no partner.
- The page doesn't know what words mean, so "f is positive on A" becomes "f is not positive on A",
  which has to be read as denying the whole. "f is not zero at a point" has to be read so too, and
  so does a denial with "at least once". Other words that hide a quantifier, as "nowhere" does,
  can make a suggestion with "is" or "divides" wrong.
- A flip takes both sides to be defined.
- The opposite of "<" is "≥", which is right for numbers, but not for every ordering, such as that of
  functions or of subgroups. So in "For every subgroup H, if H <= G, then H is finite", the page wrongly
  suggests "H > G". Pick that layer, and type "H is not a subgroup of G" as its opposite.

### Even and odd

The opposite that's suggested for "n is even" is "n is odd", and for "n is odd" it's "n is even". The
same goes for an expression, such as 3n + 2 or ab. No other word has an opposite of its own, and a
statement that you wrote keeps its words, so the opposite of "n is not even" is "n is even".

**That's only where your claim says that each letter is an integer.** A function or a real number can
be neither even nor odd, so there "odd" would make the negation wrong. The page never guesses. So in
"if n² is even, then n is even" it suggests "not even", and you can type the other word, or start with
"For every integer n".

- A letter's kind can say so, if it's an integer, a natural or whole number, a prime, an even, odd or
  composite number, or a perfect square. So can a limit such as ∈ ℤ, ∈ ℕ or "in Z". A Z or an N that
  the claim doesn't introduce is taken for ℤ or ℕ.
- So can a hypothesis, such as "If n is an integer", "If a and b are integers" or "Suppose x ∈ Z",
  by itself or as a part of an "and". It counts on both sides of the if-then that has it, and nowhere
  else.
- A bare lower limit such as "n ≥ 1" doesn't say so. Nor does one side of an "or", or an adjective
  alone, as in "n is odd" or "p is prime".
- An expression is an integer if it's made of those and of whole numbers, with + − · ! | |,
  brackets, dots, gcd, lcm, min, max, mod and powers. An exponent can't have a minus, or a letter
  that may be negative. So n/2, n(n + 1)/2, √n, f(n), a_n and 2^(n − 1) aren't known to be integers.
  Nor is a product that's read as a word, such as "by" or "amn" before "is". The expression is taken
  to be defined, which n! isn't for a negative n.
- The suggestion follows the claim. If you change "integer n" to "real number n", then "n is odd" goes
  back to "n is not even".
- The suggestion takes it as known that each integer is even or odd, and not both. To prove that
  itself, type "n is not even" as the opposite.

### An opposite that you type

**An opposite that you typed is never replaced while its statement's words stay the same.** Only
clearing the box, or Undo, brings the suggestion back. This rule has one limit. Two statements with the
same words are told apart by their places in the claim, so if an edit moves or removes one of them,
they may trade their typed opposites. Check both after such an edit.

- If you change the statement itself, its opposite stays as you typed it, and the page warns you.
- If you edit a layer above it, the words under that layer are taken apart again. The statement gets
  its opposite back when it turns up, even after a reload.
- Its words are guessed to be one plain statement again, even if the page would have split them.
  If the guess leaves them inside a larger plain statement, split that, and the opposite returns.
- A statement that you take out and later write again gets its opposite back too.
- In a layer above it, a denied statement is shown as its opposite. After an edit there, those words
  are the statement, and the old statement is their opposite.

## Brackets

A plain statement, its opposite or an unread part gets brackets beside an "and", an "or" or an "if and
only if" when it has logic of its own. That's a word such as "or", "if", "for" or "unique", a comma
outside brackets, or an equation or inequality with words beside it, as in "f > 0 on A". After "if",
only one with a condition of its own gets them.

In what the page writes, a quantifier or a "then" reaches to the end of its sentence or its brackets.
Your own brackets are taken to pair up, and an unclosed one leaves the rest of a sentence whole.

## Definitions

The page can write out a definition, such as that of "odd" or "divides". There's one on offer for "a
unique" and "exactly one", if it's about one variable. The others are offered only for single terms,
and so not for "A ⊆ B ⊆ C".

## Induction

- Induction is offered under a "Let n" whose range is all the integers from some number on. That's a
  natural number (or ∈ ℕ), a positive or nonnegative integer, or an integer (or ∈ ℤ) with a lower
  limit. Where several of these give a start, the latest counts.
  - The limit has to be a whole number in figures, as in "≥ 4", "> −3", "with 4 ≤ n" or "greater than
    3". There's no offer for "≥ m", "> 2.5", "≥ 10²", "∈ ℤ⁺", a "whole number", any further
    condition, or a number beyond about ±9·10¹⁸.
  - An if-then isn't a limit. So "for every integer n, if n ≥ 4, then …" gets no offer. Nor does
    "n ≥ m" in a base case of an induction on m, where it reads "n ≥ 1".
  - With no kind, or with "in N", only n, m and k get the offer, and picking it changes that one
    quantifier of the claim. There's no offer if the claim introduces N itself.
  - The step's own k gets no offer, but a variable further in does.
- You're asked whether the natural numbers start at 0 or 1 the first time that it changes a base
  case, even if an edit is what makes it matter. The answer holds for the proof and its disproof, and
  only Undo takes it back. Each induction that relies on it says so.
- An induction is ordinary or strong, with one to four base cases. The step goes up by one, and there's
  no downward or structural induction.
- The step's letters are k and j, or others if the statement, a fact or a line above uses those.
  Under the induction, n can't be used, and a fact's own n is introduced as n₁. Each base case and
  the step ask for an approach of their own.
- Writing a number in simplifies nothing. k + 1 or a negative number gets brackets unless it stands
  alone, a number gets a "·" or brackets where it would run into its neighbour, and a subscript gets
  braces. The page goes by the names that it finds, so an n that's taken for part of a word stays.
  - A dot never cuts an argument or a divisor in two, so "cos nx" becomes "cos (1·x)", and "1/2n"
    becomes "1/2(1)", which is as unclear as it was.
  - English isn't adjusted, so you may see "an 3-gon" or "1 elements".
- The page doesn't know what dots stand for. A base case with dots has a note that they may stand
  for fewer terms than are written. Type them as "…", or as "..." in the middle of a statement, since
  `\cdots` stays as it's typed, and its letters may be listed as fixed.
- If an edit means that the induction no longer fits, n is arbitrary again. The induction comes back
  if a later edit makes it fit.

## Saving

- Text for a gap is saved as it's typed. Text in the first box, a shape's form or the cases is lost
  on a reload or a click elsewhere until its button is pressed, and so are the readings of letters
  and the choices for an induction.
- A gap opens again when a line or a value that leads to it changes. Another case or part doesn't lead
  to it, so a change there leaves it filled. Writing that no longer has a gap is listed under the
  outline, as set aside.
- A value for "Use a fact" is written over one that was chosen on the same line before. The old one
  is shown in the box first, and Undo brings it back.
- If one saved proof can't be read, none can. The first screen says so, and the browser's storage
  keeps a copy under "proofs.unread".

### Proofs that an older page saved

An older proof opens as it was, apart from the points below. Wherever one of its lines now reads
differently, the gaps under that line open again.

- A line may gain brackets, a new name, or the "an" of "an n × n matrix".
- A suggested opposite is withdrawn if it breaks today's rule for flipping.
- A proof from before "odd" was suggested keeps each "not even" and "not odd" until you answer that
  plain statement again. One in which a letter was guessed to be an integer keeps its "odd", even a
  wrong one, until you answer any layer again.
- A part whose count reuses a name has to be answered again.
- In a proof from before the page asked about letters in doubt, a definition's "there exists" counts as
  yours.
- `\sum`, `\prod` and `\mathbb{N}` stay as they were typed until their part is answered again.

## Sizes

A claim can have 120 parts, and the sides of an "if and only if" count twice. A "for every" that you
ask for is a part too, and is refused if there's no room.

The first box takes 600 characters, and an argument takes 4,000. If you paste more, such as an argument
of 4,400 characters, the page cuts off the rest without a warning. Keep it shorter, and prove a piece
as a claim of its own.

## Inputs that the page gets wrong

The page doesn't warn of any of these.

### Notation

These go wrong in an argument as well as in a claim, apart from the first two.

| If you type | The page | Instead |
|-|-|-|
| `If 3x = 1, then x = 0.333...` | drops the dots at the end of a statement. | Type "…". |
| `For every integer n >= 10,000, 2^n > n^100` | cuts the number at its comma, and reads n ≥ 10. | Write 10000. |
| `n is even <==> n^2 is even` | garbles `<==>`, `<-->` and `==>`, and never asks for the converse. | Type `<=>` or `=>`. |
| `0!=1` | writes 0≠1, since "!=" is always ≠. | Write `0! = 1`. |
| `k2^k` or `3x4 = 12` | makes a digit after a letter a subscript. | Write `k*2^k` or `3*4`. |
| `2^2^3 = 256` or `2^2^n` | draws a tower on one level, as in 2²³. | Write `2^(2^3)`. |
| `f^(n)(x)` | draws the derivative as the power fⁿ(x). | Write `f^{(n)}(x)`. |

### Variables

| If you type | The page | Instead |
|-|-|-|
| `There exists an integer M such that for every integer ℓ, ℓ < M` | misses a variable called ℓ, ϑ, ɛ or "Epsilon", so M may be ℓ + 1. | Use l, θ or "eps". |
| `For every tau > 0, tau/2 > 0` | takes the first letter of "tau", "rho", "Delta" or `\kappa`, and leaves the rest. | Type τ, ρ, Δ or κ itself. |
| `Every prime > 2 is odd` | takes the p of "prime" for the variable. | Write "Every prime p > 2 is odd". |
| `For every eps > 0 there exists N(eps) such that for all n >= N(eps), 1/n < eps` | leaves the ε of "N(eps)" or "N_eps" in the statement. | Write N. The outline says what it may depend on. |
| `A complement` or `A union {0}`, as the value of B in `There is a set B such that for every set A, A ⊆ B` | takes the A for an article, and accepts a value that uses a later variable. | Write "the complement of A" or "A ∪ {0}". |
| `For every integer n >= 1, ln(x^n) = nln(x)` | takes "nln" for a product, so an induction changes the n of "ln". | Write "n ln(x)". |
| `There exist primes p < q such that q - p = 2` | chooses only p, and leaves q fixed. | Write "There exist primes p and q such that p < q and …". |
| `If n is prime, then n is odd`, to disprove it | keeps n fixed, and asks for no counterexample. | Start with "For every integer n". |

### Wording

| If you type | The page | Instead |
|-|-|-|
| `There exist arbitrarily large primes p such that p + 2 is prime` | asks for just one p. | Write "For every N, there exists a prime p > N such that …". |
| `For every integer n that is odd, n^2 is odd` | leaves "that is odd" in the statement. | Write "For every odd integer n, …". |
| `Every integer n >= 2 can be written as a product of primes` | takes all that follows n for its limit. | Write "For every integer n ≥ 2, n can be written …". |
| `If a_n -> L and b_n -> M, then a_n + b_n -> L + M` | reads an arrow as "implies". | Bracket each limit, or write "converges to". |
| `Not both x > 0 and y > 0` | denies only the first part. | Write "Not (x > 0 and y > 0)". |
| `x > 0, but for all y, y > x or y < 1` | cuts the quantifier's statement short, and jumbles the rest. | Write "and" for ", but". |

## The proofs, in detail

The proofs are about a claim's structure, as the page has it after your answers, and about how that's
shown. They hold whatever its plain statements mean. All of them share these gaps:

- Reading what you type is only tested. That's turning it into symbols, and guessing its shape.
- Finding the letters in your words is only tested, both before and after they're renamed. So is
  telling which are fixed, which are functions, and which belong to a phrase such as "a unique y".
  The rules below don't reach a letter that's missed.
- A plain statement's opposite is taken to be right.
- Nothing proves that the code never panics.

The files that are named here are in site/src.

### Values

It's proved that a value is accepted exactly when each name that's found in it is fixed from the start,
or is introduced on a line that leads to it (`outline/outline.stet`, `interview/filling.stet`). It's
proved too that no line shows a value that breaks this, even after the claim is edited
(`outline/lines.stet`).

It's proved that just the [letters in doubt](#letters-in-doubt) are found, and that the adviser offers
no approach or gap until each has an answer (`interview/doubts.stet`, `interview/questions.stet`). It's
proved that answering changes nothing that you wrote in a gap and no approach, and that "given first"
leaves the claim as it is (`interview/proof.stet`). Telling your "there exists" from a definition's is
only tested.

A value that has to work for every x can't use x. What's proved is that x is no longer fixed after that
answer, as long as x isn't also a variable elsewhere in the claim (`interview/doubts.stet`). The rule
also needs "for every x" to go after the value's "there exists", and that's only tested.

### Names

It's proved that a change to the claim is refused exactly when a quantifier, or a phrase such as "a
unique y" in a plain statement or a limit, would introduce a name inside that name's own scope, or when
the claim would be too large (`interview/claims.stet`). It's proved too that no line of the outline
introduces a name that's in scope. Where two parts of a claim both say k, the second becomes k₁.

### Negation

It's proved that a negation is true exactly when the claim is false, that "for every" and "there
exists" trade places, and that "and" and "or" do too (`logic/truth.stet`, `logic/formula.stet`). It's
proved that each step on the Negation tab is right, and that following them in order gives the negation
that's shown (`interview/proofs/flips.stet`). The reason beside each step is only tested.

It's proved that no opposite is suggested for a statement with two of the signs
= ≠ < > ≤ ≥ ∈ ∉ ⊆ ⊈ ≡ ≢ ∣ ∤, or with any of ∀ ∃ ∄ ∧ ∨ ¬ & ⇒ ⇐ ⇔ ↔ ⟹ ⟸ ⟺. It's proved too that being about
an integer changes the suggestion only for "… is even" and "… is odd" (`reading/opposites.stet`).
Telling what's an integer, and the rest of the suggestion, are only tested. So is the rule that a
suggested "odd" or "even" never makes a negation wrong, which is tried with whole numbers and halves.

Two parts of [the rule for a typed opposite](#an-opposite-that-you-type) are proved. Choosing between
"odd" and "not even" changes no statement's words, and no opposite that the page has recorded as typed
or as coming from an older proof (`interview/parities.stet`). And when an edit takes a statement out of
the claim's layers, its typed opposite is held for as long as the claim has no statement with those
words (`interview/corrections.stet`). Recording an opposite as typed, finding and comparing the
statements, and giving the opposite back are only tested.

### Gaps

It's proved that if what every gap asks for is true, so is the claim (`outline/soundness.stet`). That
includes checking that a chosen value is in range, and that no case is missing. Conversely, if the claim
is true then so is every gap, given the right values, unless you add cases of your own or use "Use a
fact". It's also proved that each step gets a line, that each obligation's line has a gap, and that the
adviser never says it's finished, nor the count of gaps reaches 0, while one is open.

It's proved that an answer fills a gap only while the gap's own line, every line that leads to it, and
the values chosen on those lines all read as they did when it was written (`outline/staleness.stet`).
It's proved too that an argument does fill its gap while they do (`outline/gaps.stet`). This goes by the
lines' text. It's only tested that the text names every fact that an argument can use, and has no line
break.

It's proved that the list of writing that's set aside drops nothing that it's given, unless that still
has a gap (`interview/set_aside.stet`). That it's given all of your writing is only tested.

### Inductions

An induction reaches its whole range, and is never circular. It's proved that its base cases and its
step are enough for the claim, that a base case has no new fact in hand, and that the step for k + 1
gets just what the claim says of k, or of each number from the first up to k
(`outline/proofs/induction.stet`). Finding the first number is only tested, and so is writing the
step's limits, such as "k ≥ 4" and "4 ≤ j ≤ k". The proof takes those to be right, and its integers
stop at 64 bits (`outline/integers.stet`).

It's proved that picking an induction changes nothing that you wrote in a gap, keeps your answer about
where the natural numbers start, and leaves the claim as it is unless the offer is one that changes it
(`interview/proof.stet`). Where it's offered, its warning and the change itself are only tested.

### What's shown

- It's proved that after any renaming each letter stands for the variable that it did, and no two
  variables are confused (`logic/likeness.stet`). So the claim, its negation, and each line's goal,
  facts, assumption and limit mean what they did (`outline/showing.stet`).
- It's proved that an induction puts its number, or k + 1, in place of the right variable in every
  part, and that no quantifier takes over its k (`logic/numbering.stet`, `outline/showing.stet`).
  Writing the number into a plain statement, its opposite or a limit, with the right brackets and dots,
  is only tested.
- It's proved that the brackets around connectives and quantifiers leave one way to read a sentence,
  and that it's the right one. So the page never writes "A and B or C" (`logic/grammar.stet`). Noticing
  that a plain statement needs brackets, as "x is 0 or 1" does, is only tested
  (`reading/clauses.stet`). So are the English for each connective and quantifier, and the brackets in
  a limit.
- It's proved that a line which says "Show that", "Assume that" or "It follows that" ends with just that
  wording (`outline/phrasing.stet`). The other lines, such as "Let", "Choose" and "Take", are only
  tested.

### Saved claims, and the rest

It's proved that a saved claim isn't turned away as long as its quantifiers reuse no name and it isn't
too large (`interview/claims.stet`). That it reads as it did, with its gaps still filled, is only
tested.

Everything else is only tested. That's the definitions, the advice on which approach looks easiest, the
notes and the indenting of each line, the rest of saving, undo, what's copied, and all that's drawn.

## The code

    stet test       # runs the tests, four of which need Chromium
    stet prove      # proves the claims
    stet release    # writes the site to site/dist

| In site/src | What it does |
|-|-|
| notation/ | It tidies typed mathematics, finds its names, counts and indexes, and writes numbers in. |
| logic/ | It has formulas, with their negation, their meaning, their names and their English. |
| reading/ | It guesses a sentence's shape and its opposite, and finds the logic left in it, a range's first number and what's an integer. The top of reader.stet gives an order to read it in. |
| outline/ | It has the rules of inference, the outline that they grow, and its proofs. |
| interview/ | It has the questions, the checks on their answers, and the opposites that are held through an edit. |
| desk.stet, views/ | These are the page's state, and what it draws. |
| page_steps.tests | It has the steps that the page tests share. |

People's saved proofs depend on the letters in `outline/turns.stet`, the keys in `desk.stet` and the
forms in `logic/saving.stet`. Every repair to an older proof is in `interview/repairs.stet`.

The page uses Stet's look, icons, tabs, dialog, toasts, shortcuts, storage and extra/undo. It leaves
extra/tree_view, since the outline and the claim's layers are read whole, in order, and never fold.
It leaves extra/data_table, since the negation's flips are steps that mustn't be sorted or filtered,
and extra/panes, since the two columns scroll as one page and stack on a phone.
