# Where the Tangent Leads

An essay on Newton's method that you can push around. Drag a starting guess along a curve, and watch the method home in, bounce forever, stall, or leap to a distant root. Then:

1. **Call your shot.** Predict where a guess ends up, and scroll through its steps. The plot zooms in as the correct digits multiply.
2. **Bend the curve.** Slide its pegs together for a double root, and lift their rail for a flat spot.
3. **Try every start at once.** A colored strip maps 601 starts, and three more magnify its borders up to 1000 times.
4. **Build two walls.** A bracket tames the same starts, and each of its choices is explained.

Chapters 2 to 4 share one curve, guess, tolerance and step limit, and a button at the end copies a link to them. Everything that can be dragged also takes the arrow keys, with Shift for larger moves.

    stet run --watch    # serves it at http://127.0.0.1:8080
    stet test           # most of the page tests need Chromium
    stet prove
    stet release        # writes site/dist, which works in any folder of a site

It's written in Stet, whose pages are experimental. It has been tried only in Chromium.

## The rules that it keeps

The brief leaves these words open, so the page defines them:

- **Success** means that x is within the tolerance of a root *and* f(x) is within it of zero. The tolerance is from 10⁻³ to 10⁻¹². Very rarely a point is so near the edge that it passes in the computer's numbers, though no rounding of it passes exactly. That isn't a success, and the run goes on.
- **An x that's said to pass** does so just as it's printed. It's the run's last point, rounded to the fewest decimal places at which it passes, and never fewer than the tolerance has (three for 10⁻³). A number that's exactly on the edge passes, as 0.501 does for the triple root 0.5.
- **Bounces forever** means that x has repeated exactly. A run that only looks like a cycle is undecided.
- **A flat tangent** is one that wouldn't meet the axis within a billion units.
- **n correct digits** means within 10⁻ⁿ of the nearest root. So 0.2999 has about four for the root 0.3.

### Proved

These hold for every curve, start, tolerance and step limit. They take the curve's heights, slopes and roots as the code computes them, and likewise its check of whether a point has a rounding that passes.

| Rule | Where |
|-|-|
| Every sampled start gets exactly one outcome, that of its own run. The counts add up to the number of starts, and the colored bands cover a strip with no gap or overlap. | basins.stet |
| Every run ends within the step limit, and is called undecided only if it has used all its steps. | newton.stet, safeguard.stet |
| Success is claimed only when the last point passes the tolerance. The plain method stops at the first point that passes for the root that the code takes to be nearest. | problem.stet, newton.stet, safeguard.stet |
| The rounding that's chosen for a result is the shortest that the check of its printed digits accepts, with at least the tolerance's places. That check itself is only tested. | printed.stet |
| Each plain step is x − f(x)/f′(x), and a cycle is reported only when a point has come back exactly. | newton.stet |
| A step never divides by a slope of zero, and a run is called flat only when its last tangent is. | newton.stet |
| The safeguarded method never steps outside its walls. Each bracket lies inside the one before, and if the curve changes sign between the walls, it does so in every bracket. | safeguard.stet |

### Only tested

- Heights and slopes are right. They're worked out to about 32 digits, so that rounding doesn't hide a double root.
- The roots are all found, and none is invented. Their number is compared with Sturm's exact count.
- The check of a printed x is right, and each sentence gives its own run's x. Tests copy the number out of the sentence, and check it again in whole numbers, with Sturm's count for its distance from the root.
- Every success has a rounding that passes. The code looks for one before it accepts a point within 10⁻¹⁵ of the edge, and takes it that any other has one.
- The safeguarded method does arrive at a root, given 100 steps.
- The tolerance's ten values, the choice of the nearest root, and the count of correct digits.
- All that the page draws and says, including the explanation of a flat tangent, and all its dragging, scrolling and keys. Page tests read the figures back, and compare them with answers worked out by hand or in exact fractions.

## The code

It's all in site/src, with each view's styles and tests beside it.

| | Files |
|-|-|
| The mathematics | wide, curve, roots, printed, problem, newton, safeguard, basins |
| Other plain functions | start, shapes, lenses, walls, setup, frame, film, notation, verdict, narration |
| State | quiz (chapter 1), lab (chapters 2 to 4), fence (chapter 4) |
| The essay | app, hero, predict, reshape, atlas, bracket, ending |
| Its parts | plot, trail, slider, guess, pegs, funnel, ribbon, caption, digits, progress, controls |

It uses Stet's look, data_table, undo and toasts. Two parts that might have fitted were left:

- **range_slider**, for the walls. They're dragged on the plot itself, like the pegs and the guess, and that widget is a track of its own.
- **zoomable**, for the close-ups. It enlarges a picture, and these have to be computed afresh, at up to a trillion times.
