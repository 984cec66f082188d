# Reviews

## 2027-01-09, of commit 55227d9

I drove the built page in Chromium, served from a subfolder. I typed about 6,400 drawn curves, with drawn guesses, tolerances and multipliers, and compared the refusals, root lists, passing x and plain steps in the table with exact fractions. All agreed, every top strip's key added up to 601, and every guarded run arrived within 100 steps. By hand I tried the edges of the limits, odd and very long text, old and damaged links, Back, dragging, Undo, and chapter 1 on screens down to 320 px. Nothing panicked. I didn't try touch, or another browser.

### Bugs

The tolerance is 10⁻¹², the step limit 60 and m is 1, unless a bug says otherwise.

**1. A guess that's exactly on a flat spot can be followed as if its tangent sloped.**

- Input: type `x^2 - 2.0002x + 1.0002`, whose roots are 1 and 1.0002, and the guess `1.0001`, midway between them.
- Right answer: "Stalls on a flat tangent" at x₀. The slope there is 2 × 1.0001 − 2.0002 = 0, and the height is −10⁻⁸. SPEC.md says that a flat tangent is explained, and README.md that decimals mean exactly what they say and that the guess is used exactly. The page does stall on `x^2 - 2.002x + 1.002` from `1.001`.
- Seen: "Strays, then returns to root A. After 47 steps, x = 1.000000000000 passes". The table gives f′(x₀) as −2.20×10⁻¹⁷, and x₁ as −453991896.920. With m = 5 it's "Runs away" after 1 step.
- Likewise, `x^2 - 4.0002x + 4.0004` from `2.0001`, and `x^2 - 2.00002x + 1.00002` from `1.00001`, each leap and return to root B.

**2. A guess that's exactly on the edge of the tolerance can fail on a typed curve.**

- Input: set the tolerance to 10⁻³ and m to 3. Type `x - 1` and the guess `0.999`.
- Right answer: "Starts on root A", after 0 steps. Its distance and height are both exactly 0.001, and README.md says "A guess that's exactly on the edge of the tolerance passes". The guess `1.001` does get that answer.
- Seen: "Runs away", after 40 steps. With m = 1 it takes 1 step, and between the walls with m = 3 it takes 2.
- Likewise at 10⁻³, `x - 0.5` from `0.501` with m = 2 "Bounces forever", and `2x - 1` from `0.4995` with m = 3 runs away. `0.5x - 0.25025` from `0.5015`, where only the distance is on the edge, takes 1 step with m = 1.

**3. A guess that's exactly 10⁻ⁿ from a typed root can be given a digit too few.**

- Input: type `x^2 - 1.5625`, whose roots are ±1.25, and the guess `1.35`. Press "Show the numbers".
- Right answer: x₀ has 1 correct digit, since it's within 10⁻¹ of 1.25. The page counts the edge elsewhere, and gives 1 for `1.1` on `x^2 - 1`.
- Seen: 0. Likewise `0.5015` gets 2 in place of 3 on `0.5x - 0.25025`, whose root is 0.5005.

### For the owner to decide

Each of these keeps to README.md, but could mislead a student.

- **Rounding can change a cycle's count of points.** `6.2x^3 + 0.0001x^2 + 0.1` from `-0.4` with m = 3 "goes round the same 4 points", with no word about rounding. Worked to 80 digits, it settles on 2 points, near −5.376×10⁻⁶ and 5.58×10⁸.
- **A very shallow tangent is described as level.** `0.00001x^2 + 100` from `0.004` gives "At x₀ = 0.00 the tangent runs level", and speaks of "a slope of zero". The table has x₀ = 0.004, and a slope of 8.00×10⁻⁸.
- **A link that's cut short can open another curve, with no warning.** The double root's `?setup=m2_175000_12_60_0_-15_8_8`, without its last `_8`, opens (x + 1.5)(x − 0.8), where the run bounces forever.
