# Notes

## Open questions about the spec
- An angle says nothing about a length without a wavelength, and the spec names none. The caller passes one for the whole pattern, and a line's angle is taken to be 2θ, in degrees. No zero offset is refined.
- The spec doesn't say what an outlier is. Here it's a line that disagrees with the rest by more than their scatter can explain, at a level of 1% for the whole pattern.
- Misfits over different sets of lines can't be compared. So the reported steps are those of one fit, from the starting cell, to the lines that were kept. The fits that looked for outliers obey the same rules, and aren't reported.
- The spec asks for damped steps, but those alone can miss a best cell that exists, against rule 5. So a fit may also try one step that isn't damped, the leap below. Where weights differ by about 1e8 or more, or the best cell is all but flat, even that can fail, and the call says `:not_converged`.
- Should the search for outliers be made to resist several bad lines that agree? It sets lines aside one at a time, so it misses two that are ten times as heavy as the others in about one short pattern in ten. Starting from fits to many small sets of lines should find more, but it would be slower, and would change the verdicts on other patterns.
- Will anyone refine thousands of lines? The search takes time in proportion to the square of their number. Stopping after a fixed number of innocent lines would mend that, but could miss a large group of bad ones.
- Should a line that can't diffract in the starting cell fail the call? It does, since that cell then has no misfit. So a good line at 170° fails a start that's 0.4% too small. The alternative is to fit the other lines first, but then the reported steps wouldn't begin at the caller's cell.

## Rules that must always hold
1. Every trial step is accepted or reverted before the next begins, and a reverted step leaves my cell exactly as it was.
2. My crystal system's ties hold exactly after every step, such as a = b and γ = 120° in a hexagonal cell.
3. The misfit never rises from one accepted step to the next.
4. A line whose three indices are all zero is refused.
5. The cell that I get is the best fit to the lines that were kept, and the misfit, errors and residuals are that cell's. If there's no such cell, I'm told so.
6. No line is left out without my being told.

## Other rules
- One bad line fails the whole call, even if its weight is 0. But a line of weight 0 may be out of reach.
- A line's 2θ is at least 1e-20°, and less than 180°. Its weight is 0, or from 1e-100 to 1e100. That's so that the misfit can neither overflow nor vanish.
- A trial cell is reverted if its misfit is only equal, if it encloses no volume, or if a fitted line can't diffract in it.
- The damping starts at 0.001. It's multiplied by 10 after a reverted step, and divided by 10 after an accepted one, down to 1e-24.
- A fit that's stuck, or hasn't converged in 50 steps, tries one leap to the best cell, which it finds through the reciprocal metric. That's reported as a trial step with a damping of 1e-24, and the damping goes on from there. If the metric shows that no cell fits best, the fit ends.
- A fit has converged when no step could gain more than the misfit's rounding. A start that's already there gives no steps.
- `max_steps` counts the accepted and reverted steps of the reported fit. If that runs out, the call fails with `:not_converged`, so the limit never changes what a call returns.
- Each fit that looks for outliers may take 500 steps, whatever `max_steps` is. If it runs out, it's taken to have no best cell, and no line is rejected on its word.
- A parameter that the lines fix 1e10 times more weakly than another counts as undetermined. That's judged in the starting cell, so a start with one length about 1e5 times too long can fail that way too.
- A line within 0.000001° of where the others predict it is never an outlier.
- A line that the others put out of reach is judged like any other, by how far they miss its sin²θ.
- A line can be an outlier however heavy it is, so a huge weight doesn't protect it.
- The only line that fixes a parameter is never an outlier. If only two fix it and they disagree, both are kept. The search goes on without one of them, which counts toward the limit of one line in three.
