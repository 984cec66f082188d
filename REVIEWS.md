# Reviews

## 2027-01-09, of commit 55227d9

I drove the built page in Chromium, served from a subfolder. I typed about 6,400 drawn curves, with drawn guesses, tolerances and multipliers, and compared the refusals, root lists, passing x and plain steps in the table with exact fractions. All agreed, every top strip's key added up to 601, and every guarded run arrived within 100 steps. By hand I tried the edges of the limits, odd and very long text, old and damaged links, Back, dragging, Undo, and chapter 1 on screens down to 320 px. Nothing panicked. I didn't try touch, or another browser.

### Bugs

The tolerance is 10⁻¹², the step limit 60 and m is 1, unless a bug says otherwise.

**1. A guess that's exactly on a flat spot can be followed as if its tangent sloped.**

- Input: type `x^2 - 2.0002x + 1.0002`, whose roots are 1 and 1.0002, and the guess `1.0001`, midway between them.
- Right answer: "Stalls on a flat tangent" at x₀. The slope there is 2 × 1.0001 − 2.0002 = 0, and the height is −10⁻⁸. SPEC.md says that a flat tangent is explained, and README.md that decimals mean exactly what they say and that the guess is used exactly. The page does stall on `x^2 - 2.002x + 1.002` from `1.001`.
- Seen: "Strays, then returns to root A. After 47 steps, x = 1.000000000000 passes". The table gives f′(x₀) as −2.20×10⁻¹⁷, and x₁ as −453991896.920. With m = 5 it's "Runs away" after 1 step.
- Likewise, `x^2 - 4.0002x + 4.0004` from `2.0001`, and `x^2 - 2.00002x + 1.00002` from `1.00001`, each leap and return to root B.

**2. A guess that's exactly on the edge of the tolerance can fail on a typed curve.**

- Input: set the tolerance to 10⁻³ and m to 3. Type `x - 1` and the guess `0.999`.
- Right answer: "Starts on root A", after 0 steps. Its distance and height are both exactly 0.001, and README.md says "A guess that's exactly on the edge of the tolerance passes". The guess `1.001` does get that answer.
- Seen: "Runs away", after 40 steps. With m = 1 it takes 1 step, and between the walls with m = 3 it takes 2.
- Likewise at 10⁻³, `x - 0.5` from `0.501` with m = 2 "Bounces forever", and `2x - 1` from `0.4995` with m = 3 runs away. `0.5x - 0.25025` from `0.5015`, where only the distance is on the edge, takes 1 step with m = 1.

**3. A guess that's exactly 10⁻ⁿ from a typed root can be given a digit too few.**

- Input: type `x^2 - 1.5625`, whose roots are ±1.25, and the guess `1.35`. Press "Show the numbers".
- Right answer: x₀ has 1 correct digit, since it's within 10⁻¹ of 1.25. The page counts the edge elsewhere, and gives 1 for `1.1` on `x^2 - 1`.
- Seen: 0. Likewise `0.5015` gets 2 in place of 3 on `0.5x - 0.25025`, whose root is 0.5005.

### For the owner to decide

Each of these keeps to README.md, but could mislead a student.

- **Rounding can change a cycle's count of points.** `6.2x^3 + 0.0001x^2 + 0.1` from `-0.4` with m = 3 "goes round the same 4 points", with no word about rounding. Worked to 80 digits, it settles on 2 points, near −5.376×10⁻⁶ and 5.58×10⁸.
- **A very shallow tangent is described as level.** `0.00001x^2 + 100` from `0.004` gives "At x₀ = 0.00 the tangent runs level", and speaks of "a slope of zero". The table has x₀ = 0.004, and a slope of 8.00×10⁻⁸.
- **A link that's cut short can open another curve, with no warning.** The double root's `?setup=m2_175000_12_60_0_-15_8_8`, without its last `_8`, opens (x + 1.5)(x − 0.8), where the run bounces forever.

## 2027-01-09, a second look, of commit b973aee

The code is as it was above, so those bugs stand. I drove the built page in Chromium, and looked where that review didn't:

- **Touch,** emulated at phone and tablet sizes: taps, drags, two fingers, canceled touches, and scrolling over each shared plot and the top strip. That found the bug below.
- **Chapter 4's explanations.** I compared the refusals on about 2,000 drawn curves and walls, and the reasons for about 4,400 guarded steps, with exact fractions. They differed only where a step lands exactly on a wall.
- **Every start.** For each ready-made curve and each m, the top strip's key agrees with the captions of its 601 guesses. I also ran all 601 guesses in the opening figure and in chapter 1.
- **The rest:** 300 changes undone, the table at 100 steps, a link copied without HTTPS, double clicks, chapter 1 on a sideways phone, dark mode, forced colors and printing.

Nothing panicked. I didn't try a real phone, a screen reader or another browser.

### Bugs

**4. Scrolling past chapter 4 with a finger can replace the reader's guess.**

- Input: on a touch screen (I used 390 × 780), type `x^2 - 2` and the guess `1`. Chapter 2 says "Homes in on root B", and chapter 4's walls stand at −2.5 and 0. Put a finger on an empty part of chapter 4's plot, and swipe straight up to scroll.
- Right answer: the page scrolls and the guess is still 1.00, as it is after that swipe on the plots of chapters 2 and 3. README.md says that outside the walls "the run starts from the nearer wall, and the field still shows the shared guess".
- Seen: the page scrolls, and the guess becomes 0.00 in all three chapters. Chapter 2 now says "Stalls on a flat tangent". The button below copies `?setup=0_12_60_t_-200000_0_100000`, so a lecturer who scrolls down to it shares the wrong run. Chapter 4's plot showed x₀ = 0.00 already, so nothing there warns her.
- Likewise on the opening curve, "Four roots", the guess `-2` becomes −1.30, and "Homes in on root A" becomes "Leaps to root C". A guess that's between the walls is kept.

### For the owner to decide

The first two keep to README.md, which says that its rules are about rounded numbers.

- **An exact cycle can be shown as reaching a root.** `x^3 - 0.05x` from `0.1` goes to exactly −0.1 and back, like the textbook's `x^3 - 5x` from `1`. The page says "Leaps to root A" after 32 steps, with no word that rounding alone took it there. `x^3 - 2.45x` from `0.7` "Homes in on root B", while `x^3 - 0.45x` from `0.3` does bounce forever.
- **A step that lands exactly on a wall can get any reason.** With m = 2 and the suggested walls, the first step lands on the wall at 2.5 in each of these. `x - 0.1` from `-2.3` "would land right on a wall", `x - 0.2` from `-2.1` "would leave" the bracket, and `x - 0.3` from `-1.9` "lands inside it, so it's followed".
- **The strips are blank on paper.** Printed to PDF from the top of the page, chapter 3 has its key, lenses and needles but no colored strips, even after they've been scrolled through.
- **With forced colors, as in a high-contrast theme, the key has no swatches.** The strips keep their colors, but nothing says which root each one is.
