# Where the Tangent Leads

This page shows students both the speed and the treachery of Newton's method, which finds a zero of a curve by following its tangents. The reader drags a starting guess along a curve, and watches the method home in, bounce forever, stall, or leap to a distant root. Four chapters follow:

1. **Call your shot.** She predicts where a guess ends up, and scrolls through its steps as the correct digits multiply.
2. **Bend the curve.** She slides its pegs together for a double root, lifts their rail for a flat spot, or types a polynomial of her own.
3. **Try every start at once.** A colored strip maps 601 starts, and three more magnify it up to 1000 times.
4. **Build two walls.** A bracket tames the same starts, and each of its choices is explained.

The page runs in the browser, with no server. It's written in Stet, whose pages are experimental.

## Run it, and follow a guess

Run this at the top of the project, and open http://127.0.0.1:8080.

    stet run --watch

1. Scroll to "Bend the curve". Replace the text beside "f(x) =" with `x^2 - 2`, and press Enter.
2. Replace the text beside "x₀ =" with `1`, and press Enter. The caption says "Homes in on root B", and "After 5 steps, x = 1.414213562373 passes the tolerance of 10⁻¹²."
3. Press "Show the numbers". The table shows x going from 1 to 1.5 to 1.416666666666667, and its correct digits going 0, 1, 2, 5, 11, 15.
4. Now enter the guess `0`, at the bottom of the valley. The caption says "Stalls on a flat tangent". In "Build two walls", the same guess "Reaches root A".

These commands check the page and publish it:

    stet test       # most of the page tests need Chromium
    stet prove
    stet release    # writes site/dist, which works in any folder of a site

## What's proved, and what's only tested

SPEC.md makes four promises. Each is proved for every curve, start and setting, unless the code panics.

- **Every sampled start gets exactly one outcome,** and is undecided only when the step limit has run out.
- **Success is claimed only when the result passes the tolerance.**
- **The safeguarded method never steps outside its bracket.** That it arrives at a root is only tested.
- **A flat tangent never causes a division by zero.** It stops a plain run, and sends a guarded one to the middle. The words that explain it are only tested.

The proofs are about the computer's rounded numbers, and they take some things on trust. These are only tested: reading typed text, the curve's heights, slopes and roots, the exact checks of a number's decimals, and all that the page draws, says and does with a pointer. [The checks in full](#the-checks-in-full) has both lists.

## The rules

### Steps and outcomes

A step that follows a tangent lands at x − m·f(x)/f′(x). The multiplier m is a whole number from 1 to 5, and with m at 1 that's Newton's own step. The opening figure and chapter 1 always take that step.

- **Success** means that x is within the tolerance of a root *and* f(x) is within it of zero. The very edge counts, so at 10⁻³, 0.501 passes for the triple root 0.5. Very rarely a point passes in the computer's numbers, though no rounding of it passes exactly. That isn't a success, and the run goes on.
- **An x that's said to pass** does so just as it's printed. It's the run's last point, rounded to the fewest places at which it passes, and never fewer than the tolerance has.
- **Bounces forever** means that x has repeated exactly. A run that only looks like a cycle is undecided. When a cycle's points are counted, a lap ends where x is within 10⁻⁹ of the run's last point. A stretched step can hop across a root by less than that, and those are still two points.
- **A flat tangent** is one that wouldn't meet the axis within a billion units, whatever m is. A stall's x is printed to the fewest places, two or more, at which it's still flat, at the same height, and within 10⁻⁹ of the run's point. The tangent is said to run level only if the slope at that printed x is exactly zero, and is otherwise too shallow.
- **Runs away** means that such a tangent stopped a plain run more than a million from zero. It has its own color and count. A run that's still on its way out at the step limit is undecided.
- **n correct digits** means within 10⁻ⁿ of the nearest root. So 0.2999 has four for the root 0.3, and 1.35 has one for the root 1.25.

**A guess means exactly its decimals,** though the steps are worked out from the nearest float. Exact arithmetic on those decimals decides four things:

1. It decides whether the guess passes. If it does, its run has 0 steps, with or without walls. A wall is judged in the same way, since a run can start from it.
2. It decides whether the guess is on a flat spot. If it is, the table gives its slope as 0. Unless it passes, it stalls at x₀, and between walls its step goes to the middle because the tangent is flat.
3. It decides whether two steps lead back to the guess. If they do, a plain run that hasn't already stopped ends at x₂, and the table and the digit chart give the exact x₁. If only rounding brings x₂ back, that isn't a repeat, and the run goes on.
4. It counts the correct digits of the guess, and of any later point that could have been typed as one.

### The walls

- The walls stand on tenths from −3 to 3. They're refused just when one of them already passes for a root, or the curve is on the same side of the axis at both.
- If the guess is outside them, the run starts from the nearer wall, and the field still shows the shared guess.
- At each step, one wall moves in to the current point. The tangent is followed just when it isn't flat, and its stretched step lands strictly inside the bracket and goes at most half as far as the step before. Otherwise the step goes to the middle, and isn't stretched.

### What chapters 2 to 4 share

They share one curve, guess, tolerance, step limit and multiplier. The tolerance is from 10⁻³ to 10⁻¹², the step limit starts at 60, and m starts at 1. Undo restores only the curve, and changing the curve keeps the three settings.

Only a link outlasts a reload. The button at the end copies one, which carries all five and leaves out the walls. It has m at the front, as in `?setup=m2_175000_12_60_0_-15_8_8`, and one without m means 1. A link counts as damaged if its m is outside 1 to 5, or its curve would be refused.

### Typing a curve or a guess

Each of those chapters has a field for the curve and one for the guess. Enter, or the button beside it, applies a field.

**The curve** is a sum of terms, such as `x^3 - 2x + 2` or `0.5*x² − 1`, in any order. A term is a number, a power of x, or a number and then a power of x, with or without `*`. A power is a whole number, written as `x^2` or `x²`. One sign goes between two terms, so `x + -2` is refused. A minus may be `-`, `−` or `–`, and x may be a capital. Spaces may go anywhere but inside a number. There are no brackets or fractions, and decimals mean exactly what they say.

Like terms are added, and then these limits are checked in order:

1. The degree is 1 to 5.
2. Each coefficient is from −100 to 100, with at most five decimal places.
3. Every real root is from −10 to 10.
4. The slope at each root is from −1,000 to 1,000, so that the finest tolerance can be met.
5. Different real roots are at least a millionth apart.

**The guess** is from −3 to 3, with at most five decimal places, and the magnified strips move to it. Zeros at the end of a decimal don't count as places, in either field.

- **Anything else is refused.** A sentence under the field says what couldn't be read, or gives the first limit that's broken. The text stays, and nothing else changes.
- **The fields follow the page.** When the curve or the guess changes, its three fields show it, in place of any text that was refused or not yet applied. A curve is shown multiplied out, and entering the one that's in use changes nothing, so its pegs stay.
- **A typed curve** keeps the guess, and its walls are suggested afresh. It has no pegs or rail until a ready-made curve or Undo brings them back.

### The figures

- **The plots** in chapters 2 to 4 run from −3 to 3, and have a labelled vertical scale. A typed curve's scale keeps the axis and every turning point in that range in view. A root that's beyond the plot is marked at that edge.
- **A stretched step** is drawn as the true tangent to its crossing, and then a mark along the axis. A stretch that the walls turned down is dashed, like its tangent.
- **The list of roots** uses the fewest places, three or more, that tell them all apart.
- **The digit chart** speaks of the root that's nearest to where the run stops. If that has multiplicity k, digits about double when m is k. When m is 2k or more, each step overshoots by about the whole error or more. Otherwise the chart gives the share of the error that a step leaves, |k − m|/k in lowest terms, and the steps that a digit costs. If the run stops with no correct digit, the chart says so, and adds only the overshoot, where that applies.

### Keys and touch

Everything that can be dragged also takes the arrow keys. On a plot or a strip, Shift makes larger moves, and a finger doesn't move the guess until it heads sideways or lifts.

A touch that turns into a scroll, or is canceled, leaves everything as it was, on every plot, strip, knob and setting. That includes the magnified strips, Undo, and any text in a field that wasn't in use.

## Known limits

- A cycle of more than two points, or one that a run joins later, is found only if the floats repeat, so rounding can carry a run out of a true one or hold it in a near one.
- Rounding can change a cycle's count of points: with m = 3, `6.2x^3 + 0.0001x^2 + 0.1` from `-0.4` is said to have 4, though it truly settles on 2.
- A guarded step that lands exactly on a wall may be said to land on it, outside it or inside it, as with m = 2 on `x - 0.1` from `-2.3`, `x - 0.2` from `-2.1` and `x - 0.3` from `-1.9`.
- A link that's cut short can open another curve with no warning, as the one above does without its last `_8`.
- The colored strips are blank when the page is printed from its top.
- With forced colors, as in a high-contrast theme, the strips' key has no swatches.
- If one finger lets go of a peg or the rail while a second is dragging another, Undo can go back to where the second was at that moment, even if its touch is then canceled.
- The page has been tried only in Chromium, with touch emulated, and not with a real phone or a screen reader.

## The checks in full

### Proved

- **Plain runs** (newton.stet). Each step follows the formula to the last bit, except that the second step from a guess that comes back lands on that guess. A run stops as soon as it passes for its nearest root, repeats a point, has a flat tangent or reaches the step limit, and its outcome truly says which. Flatness doesn't depend on m.
- **Guarded runs** (safeguard.stet, walls.stet). They keep the rules for the walls, and record each step's true reason. If the curve is on opposite sides of the axis at the walls, it is so in every bracket. A step to the middle halves the bracket, and no step stands still, down to a width of 10⁻¹⁴. A run stops as soon as it passes for its nearest root, if that's between the walls, and reports no root outside them. Walls are suggested whenever any would be accepted, and those are never refused.
- **Guesses** (newton.stet, safeguard.stet). The runs do as the rules say when the exact checks find that a guess is on a flat spot, or does or doesn't come back.
- **Success** (problem.stet, printed.stet, verdict.stet). A point whose distance and height are both 10⁻¹⁵ or more inside the tolerance always passes. For a guess that margin is 10⁻¹², and within it on either side, the exact check decides. The x in the sentence is the shortest rounding that passes, with at least the tolerance's places.
- **Strips** (basins.stet, lenses.stet). Each start's outcome and count of steps come from its own run, and the key counts it once. The bands cover a strip with no gap or overlap, and neighbors differ. Each magnified strip is a tenth of the one above, and lies inside it. Aiming at a guess on one strip moves only the strips below, and puts the guess on all four.
- **Curves** (entry.stet, typed.stet, notation.stet). A typed curve that's accepted has exactly the coefficients that were read, and those of the curve in use always keep that curve. The roots are listed to the fewest places, three or more, at which no two neighbors look alike.

### Checked on every call

Before the page writes a success sentence, it finds a rounding of x that passes in exact arithmetic. If there were none it would panic, and leave the caption blank. That there always is one is only tested. The strips make this check only within 10⁻¹⁵ of the tolerance's edge.

### Only tested

Every other rule above is only tested, and so are these:

- What a field shows is accepted, and means the same.
- The limits on a typed curve's roots are decided in whole numbers, so a root at exactly 10 or a slope of exactly 1,000 is accepted. The gap between two roots is measured to 10⁻⁴⁰.
- Pegs are multiplied out exactly, and heights and slopes are right to the last digit or two, even beside a multiple root.
- The roots are all found with the right multiplicities, and none is invented. On a pegged curve each is within 4.5×10⁻¹⁶ of the true root, and on a typed one it's the nearest float.
- The exact checks of a guess, a printed result and a stall's x agree with separate ones in sturm.stet.
- A guarded run arrives within 100 steps. Between walls that aren't refused, no point passes for a root outside them.
- With m at 1, nothing runs away.
- The advice about walls and the step limit can be followed, and a guess that's moved along a strip stays on it.
- The start, walls and settings in use are the ones that are shown, and the figures and their colors match answers worked out by hand.

`stet test` doesn't run the two programs in slow/, and each says at its top how to run it.

- **every_curve** checks the roots and the field's text of all 83,613,432 pegged curves, each with its pegs in one order. Run it after a change to wide, curve, roots, numeral or entry.
- **arrivals** tries 16 million guarded runs at each multiplier, of which the longest takes 74 steps. Run it after a change to safeguard or typed.

## The code

The code is all in site/src, with each file's styles and tests beside it.

| Kind | Files |
|-|-|
| Curves and their roots | wide, polynomial, typed, curve, roots |
| Exact arithmetic | numeral, exact, exact_checks, exact_steps, printed |
| The two methods | start, point, problem, newton, safeguard, basins |
| Other plain functions | draggable, shapes, lenses, walls, setup, entry, frame, film, notation, verdict, narration |
| State | quiz (chapter 1), lab (chapters 2 to 4), fence (chapter 4), link |
| The essay | app, hero, predict, reshape, atlas, bracket, ending |
| Its parts | plot, trail, slider, guess, pegs, funnel, ribbon, caption, digits, progress, range, controls, inputs |
| For tests alone | sturm (exact answers), samples.tests (curves), helpers.tests (for page tests) |
| Tests across files | touch.tests (fingers), guesses.tests (a guess's exact decimals) |

point.stet says when a number's decimals count and when its float does, and draggable.stet says how to add a knob. The spec functions, the numbers that claims spell out, and sturm.stet repeat parts of the code on purpose, so that one slip can't change both.

The page uses Stet's look, data_table, undo and toasts. Two parts that might have fitted were left:

- **range_slider** could have moved the walls. But they're dragged on the plot itself, like the pegs and the guess, and that widget is a track of its own.
- **zoomable** could have made the close-ups. But it enlarges a picture, and these have to be computed afresh, at up to a trillion times.
