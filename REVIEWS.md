# Reviews

## 2027-01-09, at 6be8933

I read the code and the claims, and read the outlines of about 100 textbook and awkward claims and
about 60 inductions. 2,000 random sentences caused no panic. On the page I changed earlier answers,
changed them back, undid, reloaded, used two tabs on one proof, and ran a strong induction of 413
lines. Those all worked, apart from bug 2. I didn't try printing, or an older build's saved data.

Each bug below was seen on the page, in its test browser. Unless it says otherwise, type the claim
and press "Take it apart" and "Guess the rest for me". None of them gives a warning.

### Bugs, worst first

**1. A statement that ends in "..." loses its dots, so a true claim becomes a false one.**

- Input: `For every real number x, if 3x = 1, then x = 0.333...`, and pick Direct.
- Right: "Show that x = 0.333...". The mathematics is the person's own, and README.md says to type
  dots as "..." or "…". With "…" they're kept.
- Seen: the claim ends "then x = 0.333", the gap is "Show that x = 0.333", and the negation has
  "x ≠ 0.333".
- `For every real number x, if |x| < 1, then 1/(1 - x) = 1 + x + x^2 + ...` ends as "1 + x + x² +",
  also when it's taken one question at a time.
- It isn't only the guess. Start with an empty box, pick "Plain statement", and type
  `1/3 = 0.333...`. One dot goes, and one more each time that the layer is opened and confirmed
  unchanged, until it's "1/3 = 0.333".

**2. A typed opposite is replaced when other words in a layer above it are edited.**

- Input: `For every subgroup H, if H <= G, then H is finte`. Pick the layer "H ≤ G", type the
  opposite `H is not a subgroup of G`, confirm, and pick Contrapositive. Now pick the top layer,
  correct "finte" to "finite", confirm, and press "Guess the rest for me".
- Right: still "Show that H is not a subgroup of G", since "H ≤ G" didn't change. TICKET.md says "An
  opposite that I typed is never replaced", and README.md says that it "never changes".
- Seen: "Show that H > G", which is the wrong suggestion that the person had corrected. The typed
  words aren't set aside. Undo brings them back, but takes the edit back too.
- Likewise in `For every natural number n, n is even or n + 2 is even`, with `2 does not divide n`
  typed for "n is even". Change the 2 to 1 in the top layer, and the negation has "n is odd".

**3. "There exist no …" and "There's no …" are outlined as existence proofs.**

- Input: `There exist no integers a and b such that 18a + 6b = 1`, and pick Direct.
- Right: let a and b be arbitrary integers, and show that 18a + 6b ≠ 1. The negation is "There exist
  integers a and b such that 18a + 6b = 1". The page gives just that for "There are no …".
- Seen: "Choose a no integer a. Check that a is a no integer. Let b be an arbitrary integer." The
  negation is "For every no integer a, there exists an integer b such that 18a + 6b = 1".
- `There's no real number x such that x^2 < 0` gives "Choose a no real number x" and "Show that
  x² < 0". README.md allows a wrong guess, but this is a stock wording, and its meaning is reversed.

**4. An "and" or an "or" inside a phrase is taken for a connective, and gives false facts.**

- Input: `For all integers a and b, if the sum of a and b is odd, then ab is even`, and pick Direct.
- Right: one fact, "the sum of a and b is odd".
- Seen: "You can use" lists "the sum of a" and "b is odd". That doesn't follow (a = 1, b = 2).
- `For every real number x, x^2 is greater than or equal to 0` is negated as "x² is not greater than
  and not (equal to 0)". Its first offer outlines "Assume that x² is not greater than. Show that
  equal to 0."
- These are wrong guesses too. But the claim at the top has just the words that were typed, so
  reading it, which was README.md's safeguard, doesn't show the mistake.

**5. "There exist arbitrarily large …" asks for one value.**

- Input: `There exist arbitrarily large primes p such that p + 2 is prime`, and pick Direct.
- Right: it stays a plain statement, as README.md says of a phrase that tells "how many or how
  large". `p + 2 is prime for arbitrarily large primes p` does.
- Seen: the claim becomes "There exists an arbitrarily large prime p such that …", and the outline is
  "Choose an arbitrarily large prime p", so one pair of twin primes seems to be enough.

### For the owner to decide

README.md names each of these gaps. I tried them, and each could hurt a user.

- **A value can use a later variable.** In `There is a set B such that for every set A, A ⊆ B`, the
  values `A complement` and `A union {0}` are accepted for B, since the A is taken for an article.
  `A` alone is refused. SPEC.md rules such a value out.
- **"!=" rewrites an argument.** In the base case of `For every integer n >= 0, n! >= 1`, the argument
  `By definition 0!=1.` is saved as "By definition 0≠1."
- **A tower changes its value.** `2^2^3 = 256` becomes "2²³ = 256".
- **A function's name is taken for a product.** Induction on
  `For every integer n >= 1, ln(x^n) = nln(x)` has "1·l·1(x)" in its base case, and assumes "klk(x)".
- **A suggested opposite can be wrong.** `x^3 is odd` gets "x³ is even", which is wrong of the
  function, and `H <= G` gets "H > G".
- **Other everyday wordings are guessed wrongly,** though the claim at the top shows it:
  - `For every integer n that is odd, n^2 is odd` gives "Show that that is odd, n² is odd".
  - `Every integer n >= 2 can be written as a product of primes` has all that follows n as its limit.
  - `If a_n -> L and b_n -> M, then …` assumes "if a_n → L and b_n, then M".
  - `Not both x > 0 and y > 0` asks you to show that y > 0.
