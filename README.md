# Where the Tangent Leads

An essay on Newton's method that you can push around. Drag a starting guess along a curve, and watch the method home in, bounce forever, stall, or leap to a distant root. Then:

1. **Call your shot.** Predict where a guess ends up, and scroll through its steps. The plot zooms in as the correct digits multiply.
2. **Bend the curve.** Slide its pegs together for a double root, and lift their rail for a flat spot. Or type a polynomial of your own, and stretch the step to cure a multiple root's crawl.
3. **Try every start at once.** A colored strip maps 601 starts, and three more magnify its borders up to 1000 times.
4. **Build two walls.** A bracket tames the same starts, and each of its choices is explained.

Chapters 2 to 4 share one curve, guess, tolerance, step limit and step multiplier, and a button at the end copies a link to them. Everything that can be dragged also takes the arrow keys, and on a plot or a strip, Shift makes larger moves.

A touch that turns into a scroll, or is canceled, leaves everything as it was, on every plot, strip, knob and setting. That includes the magnified strips, Undo, and any text in a field that wasn't in use. On a plot or a strip, a finger doesn't move the guess until it heads sideways or lifts.

    stet run --watch    # serves it at http://127.0.0.1:8080
    stet test           # most of the page tests need Chromium
    stet prove
    stet release        # writes site/dist, which works in any folder of a site

It's written in Stet, whose pages are experimental. It has been tried only in Chromium.

## Typing a curve or a guess

Each of chapters 2 to 4 has a field for the curve and one for the guess. Enter, or the button beside it, applies a field.

**The curve** is a sum of terms, such as `x^3 - 2x + 2` or `0.5*x² − 1`, in any order. A term is a number, a power of x, or a number and then a power of x, with or without `*`. A power is a whole number, written as `x^2` or `x²`. One sign goes between two terms, so `x + -2` is refused. A minus may be `-`, `−` or `–`, and x may be a capital. Spaces may go anywhere but inside a number. There are no brackets or fractions, and decimals mean exactly what they say.

Like terms are added, and then these limits are checked in order:

1. The degree is 1 to 5.
2. Each coefficient is from −100 to 100, with at most five decimal places.
3. Every real root is from −10 to 10.
4. The slope at each root is from −1,000 to 1,000, so that the finest tolerance can be met.
5. Different real roots are at least a millionth apart.

**The guess** is from −3 to 3, with at most five decimal places. Zeros at the end of a decimal don't count as places, in either field. The guess is used exactly, and the magnified strips move to it. Outside chapter 4's walls the run starts from the nearer wall, and the field still shows the shared guess.

- **Anything else is refused.** A sentence under the field says what couldn't be read, or gives the first limit that's broken. The text stays, and nothing else changes.
- **The fields follow the page.** When the curve or the guess changes, its three fields show it, in place of any text that was refused or not yet applied. A curve is shown multiplied out, and entering the one that's in use changes nothing, so its pegs stay.
- **A typed curve** keeps the guess, tolerance, step limit and multiplier, and its walls are suggested afresh. It has no pegs or rail until a ready-made curve or Undo brings them back. A link carries it, and a link to a curve that would be refused counts as damaged.
- **The list of roots** uses the fewest places, three or more, that tell them all apart.
- **The plots** in these chapters run from −3 to 3, and have a labelled vertical scale. A typed curve's scale keeps the axis and every turning point in that range in view. A root that's beyond the plot is marked at that edge.

## Stretching the step

The step multiplier m is a whole number from 1 to 5, and starts at 1. In chapters 2 to 4, every step that follows a tangent lands at x − m·f(x)/f′(x). With m at 1 that's Newton's own step, which the opening figure and chapter 1 always take.

- **Between walls** it's the stretched step that has to land inside the bracket, and go at most half as far as the step before. A step to the middle isn't stretched.
- **The plots** draw the true tangent to its crossing, and then mark the stretch along the axis. A stretch that the walls turned down is dashed, like its tangent.
- **The digit chart** speaks of the root that's nearest to where the run stops. If that has multiplicity k, digits about double when m is k. When m is 2k or more, each step overshoots by about the whole error or more. Otherwise the chart gives the share of the error that a step leaves, |k − m|/k in lowest terms, and the steps that a digit costs. If the run stops with no correct digit, the chart says so, and adds only the overshoot, where that applies.
- **Changing the curve, or Undo,** keeps m.
- **A link** carries m at the front of its setup, as in `?setup=m2_175000_12_60_0_-15_8_8`. One without it means 1, and one with m outside 1 to 5 is damaged.

## The rules that it keeps

The brief leaves these words open, so the page defines them:

- **Success** means that x is within the tolerance of a root *and* f(x) is within it of zero. The tolerance is from 10⁻³ to 10⁻¹². Very rarely a point is so near the edge that it passes in the computer's numbers, though no rounding of it passes exactly. That isn't a success, and the run goes on.
- **A guess passes** just when its own decimals do, in exact arithmetic, with the edge included. Its run then has 0 steps, with or without walls. A wall is judged the same way, since a run can start from it.
- **An x that's said to pass** does so just as it's printed. It's the run's last point, rounded to the fewest decimal places at which it passes, and never fewer than the tolerance has (three for 10⁻³). A number that's exactly on the edge passes, as 0.501 does for the triple root 0.5.
- **Bounces forever** means that x has repeated exactly. A run that only looks like a cycle is undecided. When a cycle's points are counted, a lap ends where x is within 10⁻⁹ of the run's last point. A stretched step can hop across a root by less than that, and those are still two points.
- **A guess comes back** if two exact steps from its decimals lead back to it. A plain run that hasn't already stopped then ends at x₂, which is exactly x₀ again, and the table and the digit chart give the exact x₁. If only rounding brings x₂ back, that isn't a repeat, and the run goes on. This is as far as exact steps go. A longer cycle, or one that a run joins later, is found only if the computer's numbers repeat, so rounding can carry a run out of a true one, or hold it in a near one.
- **A flat tangent** is one that wouldn't meet the axis within a billion units, whatever m is. A stall's x is printed to the fewest places, two or more, at which it's still flat, at the same height, and within 10⁻⁹ of the run's point. The tangent is said to run level only if the slope at that printed x is exactly zero. Otherwise it's too shallow to meet the axis within a billion units.
- **A guess on a flat spot** is one whose decimals have a slope of exactly zero, and the table gives it as 0. Unless it already passes, it stalls at x₀, and between walls its step goes to the middle because the tangent is flat.
- **Runs away** means that the billion-unit rule stopped a plain run more than a million from zero. It has its own color and count, and isn't called a flat tangent. A run that's still on its way out at the step limit is undecided.
- **n correct digits** means within 10⁻ⁿ of the nearest root. So 0.2999 has four for the root 0.3, and 1.35 has one for the root 1.25. A guess is counted exactly, and so is any later point that could have been typed as one.

The step limit starts at 60. Walls stand on tenths from −3 to 3. Undo restores only the curve. Only the link outlasts a reload, and it leaves out the walls.

### Proved

These hold for every curve, pegged or typed, and every start, tolerance, step limit and multiplier, unless the code panics.

They're about the computer's rounded numbers. A guess such as 1.0001 is held as the nearest float, and the steps are worked out from there. Three exact checks ask whether its decimals pass, are on a flat spot, or come back in two steps. It's proved that the runs follow those checks' answers, and only tested that the answers are right.

The proofs also rely on these, which are only tested:

- Reading typed text, and multiplying out pegs.
- The curve's heights, slopes and roots, and the exact checks of a printed number and of a guess.
- That the start, walls, tolerance and m in use are the ones that are shown.
- How the answers are drawn and worded, including each outcome's color.

| Rule | Where |
|-|-|
| Every sampled start gets exactly one outcome and one count of steps, from its own run. The key counts each start once. | basins.stet |
| The colored bands cover a strip with no gap or overlap, and neighbors differ. | basins.stet |
| Each magnified strip is a tenth of the one above, and lies inside it. Aiming at a guess on one strip moves only the strips below, and puts the guess on all four. | lenses.stet |
| Every run ends within the step limit, and is undecided only if it has used all its steps. | newton.stet, safeguard.stet |
| Success is claimed only when the last point passes the tolerance. A point that's 10⁻¹⁵ or more inside the tolerance, in both distance and height, always passes. For a guess that margin is 10⁻¹², and within it on either side, the exact check decides. | problem.stet, newton.stet, safeguard.stet |
| The x in a success sentence is the shortest rounding that passes, with at least the tolerance's places. | printed.stet, verdict.stet |
| Each plain step is x − m·f(x)/f′(x), and never divides by a slope of zero. With m at 1 it's x − f(x)/f′(x), to the last bit. The one exception is the second step from a guess that comes back, which lands on that guess. | newton.stet |
| A plain run that gets as far as x₂ ends there, as a bounce between two points, just when the exact check finds that its guess comes back. | newton.stet |
| From a guess that the exact check finds on a flat spot, a plain run passes or stalls at x₀, and a guarded one's first step goes to the middle because the tangent is flat. | newton.stet, safeguard.stet |
| Whether a tangent is flat doesn't depend on m. | newton.stet |
| A plain run stops as soon as it passes for its nearest root, repeats a point exactly, or has a tangent that wouldn't meet the axis within a billion units. Its outcome says truly which happened. An x₂ that only rounding brings back to the guess isn't a repeat. | newton.stet |
| A run that such a tangent stops "Runs away" if x is more than a million from zero, and otherwise stalls on a flat tangent. | newton.stet |
| The safeguarded method never steps outside its bracket. Each bracket is the one before, with one wall moved in to the current point. | safeguard.stet |
| If the curve is on opposite sides of the axis at the two walls, it is so in every bracket. | safeguard.stet |
| A guarded step goes to x − m·f(x)/f′(x) just when the tangent isn't flat, and that step lands strictly inside the bracket and goes at most half as far as the step before. Otherwise it goes to the middle, and the reason that's recorded is true. | safeguard.stet |
| A step to the middle halves the bracket, and no guarded step stands still, down to a width of 10⁻¹⁴. | safeguard.stet |
| A guarded run stops as soon as it passes for its nearest root, if that's between the walls. It reports no root outside them. | safeguard.stet |
| Walls are refused just when one of them already passes the tolerance for a root, or the curve is on the same side of the axis at both. | safeguard.stet |
| Walls are suggested whenever any would be accepted, and those that are suggested are never refused. | walls.stet |
| A typed curve that's accepted has exactly the coefficients that were read. Coefficients that match the curve in use are always accepted, and keep that curve, pegs and all. | entry.stet, typed.stet |
| The roots are listed to the fewest places, three or more, at which no two neighbors look alike. | notation.stet |

### Checked on every call

Before the page writes a success sentence, it finds a rounding of x that passes in exact arithmetic. If there were none it would panic, and leave the caption blank. The strips don't make this check, except within 10⁻¹⁵ of the tolerance's edge. They check a guess's own decimals within 10⁻¹² of it.

### Only tested

- Typed text is read as just the polynomial or the guess that it says, or is refused with nothing changed. Tests build text from drawn terms, and add those up separately.
- What a field shows is accepted, and means the same. Tests read back drawn polynomials and guesses, and slow/every_curve.stet does so for every pegged curve, and checks that it's well inside the limits.
- The limits on a typed curve's roots. They're decided in whole numbers, so a root at exactly 10 or a slope of exactly 1,000 is accepted, even at an irrational root. The gap between two roots is measured to 10⁻⁴⁰. Tests try both sides of each limit.
- Heights and slopes are right. They're worked out to about 32 digits, and on a typed curve from the nearest root or flat spot, so that rounding doesn't hide a multiple root. Tests compare them with exact fractions to the last digit or two.
- The roots are all found, none is invented, each has the right multiplicity, and each is within 4.5×10⁻¹⁶ of the true root. On a typed curve each is the nearest float, which beyond ±8 may be 8.9×10⁻¹⁶ off. Tests check that by Sturm's exact count, on drawn curves and on the hardest ones. slow/every_curve.stet checks all 83,613,432 pegged curves, each with its pegs in one order.
- The check of a printed x is right, and each sentence gives its own run's x. Tests copy the number out of the sentence, and check it again in whole numbers, with Sturm's count for its distance from the root.
- Every success has a rounding that passes, so that panic never happens. The code looks for one before it accepts a point within 10⁻¹⁵ of the edge, and a guess that passes is its own. Any other point has one because heights and roots are as exact as the lines above say, and tests try the last such point on each side of each root.
- The safeguarded method does arrive at a root, given 100 steps, and between walls that aren't refused no point passes for a root outside them. Tests draw the curve, walls, guess, tolerance and multiplier. slow/arrivals.stet tries 16 million more runs at each multiplier, on pegged and typed curves, of which the longest takes 74 steps.
- With m at 1 nothing runs away. Tests start a million and a billion units out, and check that the step heads back.
- The link carries m, Undo and a change of curve keep it, and the first two figures ignore it. The digit chart's words are tried for all 25 pairs of m and k.
- A guess that's moved along a strip stays on that strip. Page tests check after every event that it's on all four.
- Whether a guess passes, is on a flat spot or comes back in two steps, and its count of correct digits, are what exact arithmetic says of its decimals. Tests build curves around such guesses, and judge them and their neighbors separately in whole numbers.
- The x in a stall's sentence is the shortest that's flat as it's printed and within 10⁻⁹ of the run's point, and is called level only if its slope is zero.
- A cycle's points are counted rightly, and the advice about walls and the step limit can be followed.
- A typed curve's plot has the axis and every turning point from −3 to 3 in view.
- The tolerance's ten values, the billion units of a flat tangent, and the count of correct digits.
- Scrolling never changes the guess, the curve or the walls. Page tests scroll from each plot, strip and setting, and cancel a drag on those and on each kind of knob, and compare the whole page before and after.
- All that the page draws and says, including the words for a flat tangent and for each guarded step, and all its dragging, scrolling and keys. Page tests read the figures back, and compare them with answers worked out by hand or in exact fractions.

`stet test` doesn't run the two programs in slow/, and each says at its top how to. Run every_curve after a change to wide, curve, roots or entry, and arrivals after one to safeguard or typed.

## The code

It's all in site/src, with each view's styles and tests beside it. Two files of tests go across the rest: touch.tests for fingers, and guesses.tests for exact guesses.

| | Files |
|-|-|
| The mathematics | wide, polynomial, exact, exact_steps, typed, curve, roots, printed, problem, newton, safeguard, basins |
| Other plain functions | start, shapes, lenses, walls, setup, entry, frame, film, notation, verdict, narration |
| Exact answers, for tests alone | sturm |
| State | quiz (chapter 1), lab (chapters 2 to 4), fence (chapter 4), link |
| The essay | app, hero, predict, reshape, atlas, bracket, ending |
| Its parts | plot, trail, slider, guess, pegs, funnel, ribbon, caption, digits, progress, range, controls, inputs |

It uses Stet's look, data_table, undo and toasts. Two parts that might have fitted were left:

- **range_slider**, for the walls. They're dragged on the plot itself, like the pegs and the guess, and that widget is a track of its own.
- **zoomable**, for the close-ups. It enlarges a picture, and these have to be computed afresh, at up to a trillion times.
