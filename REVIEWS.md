# Reviews

Bugs 2, 3, 4 and 6 have since been fixed, and "x³ is odd" no longer gets "x³ is even". README.md gives
each of the other findings as a limit, with what to do instead.

## 2027-01-09, at 6be8933

I read the code and the claims, and read the outlines of about 100 textbook and awkward claims and
about 60 inductions. 2,000 random sentences caused no panic. On the page I changed earlier answers,
changed them back, undid, reloaded, used two tabs on one proof, and ran a strong induction of 413
lines. Those all worked, apart from bug 2. I didn't try printing, or an older build's saved data.

Each bug below was seen on the page, in its test browser. Unless it says otherwise, type the claim
and press "Take it apart" and "Guess the rest for me". None of them gives a warning.

### Bugs, worst first

**1. A statement that ends in "..." loses its dots, so a true claim becomes a false one.**

- Input: `For every real number x, if 3x = 1, then x = 0.333...`, and pick Direct.
- Right: "Show that x = 0.333...". The mathematics is the person's own, and README.md says to type
  dots as "..." or "…". With "…" they're kept.
- Seen: the claim ends "then x = 0.333", the gap is "Show that x = 0.333", and the negation has
  "x ≠ 0.333".
- `For every real number x, if |x| < 1, then 1/(1 - x) = 1 + x + x^2 + ...` ends as "1 + x + x² +",
  also when it's taken one question at a time.
- It isn't only the guess. Start with an empty box, pick "Plain statement", and type
  `1/3 = 0.333...`. One dot goes, and one more each time that the layer is opened and confirmed
  unchanged, until it's "1/3 = 0.333".

**2. A typed opposite is replaced when other words in a layer above it are edited.**

- Input: `For every subgroup H, if H <= G, then H is finte`. Pick the layer "H ≤ G", type the
  opposite `H is not a subgroup of G`, confirm, and pick Contrapositive. Now pick the top layer,
  correct "finte" to "finite", confirm, and press "Guess the rest for me".
- Right: still "Show that H is not a subgroup of G", since "H ≤ G" didn't change. TICKET.md says "An
  opposite that I typed is never replaced", and README.md says that it "never changes".
- Seen: "Show that H > G", which is the wrong suggestion that the person had corrected. The typed
  words aren't set aside. Undo brings them back, but takes the edit back too.
- Likewise in `For every natural number n, n is even or n + 2 is even`, with `2 does not divide n`
  typed for "n is even". Change the 2 to 1 in the top layer, and the negation has "n is odd".

**3. "There exist no …" and "There's no …" are outlined as existence proofs.**

- Input: `There exist no integers a and b such that 18a + 6b = 1`, and pick Direct.
- Right: let a and b be arbitrary integers, and show that 18a + 6b ≠ 1. The negation is "There exist
  integers a and b such that 18a + 6b = 1". The page gives just that for "There are no …".
- Seen: "Choose a no integer a. Check that a is a no integer. Let b be an arbitrary integer." The
  negation is "For every no integer a, there exists an integer b such that 18a + 6b = 1".
- `There's no real number x such that x^2 < 0` gives "Choose a no real number x" and "Show that
  x² < 0". README.md allows a wrong guess, but this is a stock wording, and its meaning is reversed.

**4. An "and" or an "or" inside a phrase is taken for a connective, and gives false facts.**

- Input: `For all integers a and b, if the sum of a and b is odd, then ab is even`, and pick Direct.
- Right: one fact, "the sum of a and b is odd".
- Seen: "You can use" lists "the sum of a" and "b is odd". That doesn't follow (a = 1, b = 2).
- `For every real number x, x^2 is greater than or equal to 0` is negated as "x² is not greater than
  and not (equal to 0)". Its first offer outlines "Assume that x² is not greater than. Show that
  equal to 0."
- These are wrong guesses too. But the claim at the top has just the words that were typed, so
  reading it, which was README.md's safeguard, doesn't show the mistake.

**5. "There exist arbitrarily large …" asks for one value.**

- Input: `There exist arbitrarily large primes p such that p + 2 is prime`, and pick Direct.
- Right: it stays a plain statement, as README.md says of a phrase that tells "how many or how
  large". `p + 2 is prime for arbitrarily large primes p` does.
- Seen: the claim becomes "There exists an arbitrarily large prime p such that …", and the outline is
  "Choose an arbitrarily large prime p", so one pair of twin primes seems to be enough.

### For the owner to decide

README.md names each of these gaps. I tried them, and each could hurt a user.

- **A value can use a later variable.** In `There is a set B such that for every set A, A ⊆ B`, the
  values `A complement` and `A union {0}` are accepted for B, since the A is taken for an article.
  `A` alone is refused. SPEC.md rules such a value out.
- **"!=" rewrites an argument.** In the base case of `For every integer n >= 0, n! >= 1`, the argument
  `By definition 0!=1.` is saved as "By definition 0≠1."
- **A tower changes its value.** `2^2^3 = 256` becomes "2²³ = 256".
- **A function's name is taken for a product.** Induction on
  `For every integer n >= 1, ln(x^n) = nln(x)` has "1·l·1(x)" in its base case, and assumes "klk(x)".
- **A suggested opposite can be wrong.** `x^3 is odd` gets "x³ is even", which is wrong of the
  function, and `H <= G` gets "H > G".
- **Other everyday wordings are guessed wrongly,** though the claim at the top shows it:
  - `For every integer n that is odd, n^2 is odd` gives "Show that that is odd, n² is odd".
  - `Every integer n >= 2 can be written as a product of primes` has all that follows n as its limit.
  - `If a_n -> L and b_n -> M, then …` assumes "if a_n → L and b_n, then M".
  - `Not both x > 0 and y > 0` asks you to show that y > 0.

## 2027-01-09, a second review, at 749e617

I looked where the first review didn't, in a build that ran in Chromium. The code is the same, so the
bugs above still stand. I found nothing wrong in these:

- **Printing** to PDF, from dark mode too, and with an argument that's longer than a page.
- **Older saved data.** I finished 124 proofs in four older builds, and opened them in this one. The
  64 from the last two builds opened finished, and read as they did. I looked at how those from the
  earlier two differ, and saw only changes that README.md describes.
- **About 8,700 random steps,** with definitions, cases of my own, "Use a fact", inductions,
  disproofs, edits and undo. There was no panic, and each outline was the same after a reload.
- Ctrl+Z in a text box, double clicks, and 200 saved proofs (the list opens in 0.6 s).

I also tried 22 claims for their definitions, about 50 values, and about 70 more wordings. I tried no
other browser.

For each bug below, type the claim, press "Take it apart" and "Guess the rest for me", and pick
Direct, unless it says otherwise. None of them gives a warning. Bugs 6, 8, 10 and 11 start with a
wrong guess, which README.md allows in general. I count them because the wordings are ordinary, and
the outline is of some other claim. The claim at the top does show each of those.

### Bugs, worst first

**6. Words before an "if …, then …" make the outline assume the theorem.**

- Input: `For integers a and b, if ab is odd, then a is odd`.
- Right: "Assume that ab is odd. Show that a is odd", or else a plain statement that's left whole.
- Seen: "Assume that ab is odd, then a is odd. Show that For integers a and b." The theorem itself
  is listed under "You can use". The negation is "(ab is odd, then a is odd) and not (For integers a
  and b)".
- So it is with `For an integer n, if n^2 is even, then n is even`,
  `In any group, if ab = ac, then b = c`, `Prove or disprove: if n is prime, then n is odd` and
  `For all x, x' in A, if f(x) = f(x'), then x = x'`.

**7. "<==>" and "==>" are garbled, and an "if and only if" loses a direction.**

- Input: `For every integer n, n is even <==> n^2 is even`.
- Right: both directions, as for `<=>`, or else the arrow stays as it was typed. SPEC.md says that
  every obligation appears as a gap.
- Seen: the claim is "if n is even ≤, then n² is even", and e and v are fixed. There's one gap, and
  once it's filled the page says "Every gap is filled", with the converse never asked for. `<-->`
  loses the converse too, and `==>` gives "Assume that n is even =".
- It isn't only the guess. In any gap, the argument `x = 1 <==> x + 1 = 2 ==> x > 0` is saved as
  "x = 1 ≤⇒ x + 1 = 2 =⇒ x > 0".

**8. A value can depend on a later variable that's called ℓ.**

- Input: `There exists an integer M such that for every integer ℓ, ℓ < M`, with `ℓ + 1` for M.
- Right: it's refused, as `n + 1` is for n, or else the name ℓ is. SPEC.md rules such a value out,
  and ℓ is a usual name for an integer.
- Seen: "M = ℓ + 1" is accepted, under "It can't depend on any variable", so a false claim is left
  with only true things to show. The outline says "Let x be an arbitrary integer ℓ".
- `There is delta > 0 such that for every Epsilon > 0, delta < Epsilon` accepts `Epsilon/2`. So does
  the same claim with `eps`, which is read rightly. ϑ and ɛ are missed as ℓ is.

**9. A long argument loses its end when it's pasted.**

- Input: in the "Odd squares" example, paste an argument of 4,400 characters, and press "Fill the
  gap".
- Right: all of it is kept, or the page says that it's too long. Neither the page nor README.md
  mentions a limit.
- Seen: the first 4,000 characters are kept, and the page says "Every gap is filled". The box shows
  only four lines at a time. A claim is cut at 600 characters in the same way, even inside a word.

**10. A number with a comma in it is cut in two, which changes a variable's range.**

- Input: `For every integer n >= 10,000, 2^n > n^100`, and pick the induction.
- Right: the base case is n = 10,000, or there's no offer.
- Seen: "Base case (n = 10)", "Let k ≥ 10", and each statement starts with "000,".
- `There is an integer n > 1,000 such that n is prime` asks only for a check that n > 1.

**11. A variable's name is cut out of a longer word or symbol, and the rest joins the statement.**

- Input: `Every prime > 2 is odd`.
- Right: let x be a prime > 2, and show that x is odd.
- Seen: "Throughout, r, i, m and e are fixed. Let p be arbitrary. Show that rime > 2 is odd." Likewise
  `for every tau > 0` introduces t, and `rho`, `Delta` and `\kappa` are cut up too, though `eps`,
  `delta` and `sigma` are names.
- `For every eps > 0 there exists N(eps) such that for all n >= N(eps), 1/n < eps` ends in "Show that
  1/n < ε, (ε) such that", and `N_eps` does much the same.

### For the owner to decide

README.md names the rule behind each of the first three. I tried them, and each could hurt a user.

- **A disproof can't choose its counterexample.** Type `If n is prime, then n is odd`, and press
  "Disprove the claim instead" on the Negation tab. The outline is "Throughout, n is fixed", "Show that
  n is prime" and "Show that n is even". Nothing asks for a value of n, or says that "for every n" is
  missing.
- **The second letter of "p < q" is fixed.** `There exist primes p < q such that q - p = 2` chooses
  only p, with q given, and the page doesn't ask about q.
- **A digit after a letter becomes a subscript in an argument too.** `k2^k` is saved as "k₂^k", and
  `3x4 = 12` as "3x₄ = 12". A claim with `n2^n` gets a note about this, but an argument gets none.
- **A derivative is drawn as a power.** `f^(n)(x)` is shown as fⁿ(x), with no brackets. README.md
  doesn't mention this.
