# Notes

## Open questions about the spec
None.

## Rules that must always hold
1. Every trial step is accepted or reverted before the next begins, and a reverted step leaves my cell and my corrections exactly as they were.
2. My crystal system's ties hold exactly after every step, such as a = b and γ = 120° in a hexagonal cell.
3. The misfit never rises from one accepted step to the next.
4. A line whose three indices are all zero is refused.
5. The cell that I get is the best fit to the lines that were kept, and the misfit, errors and residuals are that cell's. If there's no such cell, I'm told so. It may only be a fit that no small change improves if I refine a correction or hold a parameter from a wild start, if I hold a parameter of a rhombohedral, monoclinic or triclinic cell and my pattern isn't well spread, or if a line is kept that the corrections take below 0° or past 180°.
6. No line is left out without my being told.
7. A parameter or a correction that I hold never moves, not even by rounding.
8. Adding the same amount to every angle and to the given offset changes only the offset, but for rounding: not the cell, the errors or the outliers.
9. If a line may be rejected, and the others are good and enough to check one another, a line that their fit plainly misses is never kept, whatever I hold or refine. When just that line is rejected, I get the answer that a weight of 0 on it would give.

## Other rules
### Input
- A line's 2θ is at least 1e-20°, and less than 180°. Like the limits on its weight, that's so that the misfit can neither overflow nor vanish.
- One line with bad indices or a bad angle fails the whole call, even if its weight is 0.
- A line that the corrections take below 0° or past 180° isn't refused. It's judged like any other, and is usually rejected.
- The offset, the radius and the height are checked in that order, and before any line is. A height with no radius is a bad radius, and a radius with no height is still checked.
- Naming a held parameter twice changes nothing.

### Whether the lines fix the cell
- With no fitted line, a call fails as `:undetermined`, even if nothing is free.
- A parameter that the lines fix 1e10 times more weakly than another counts as undetermined. That's judged in the starting cell, so a start with one length about 1e5 times too long can fail that way too.
- With a parameter held in a rhombohedral, monoclinic or triclinic cell, whether the lines fix the rest depends on the cell. It's judged in the starting one, and again at the best fit. So with a held, axial lines fix β unless it starts at 90°, or fits best there.
- A best fit within about 0.0003° of an angle where the lines don't fix it counts as at it. So does one within about 0.3° where the lines' slopes are too faint for the steps to settle. Lines that barely fix an angle at any value may run out of steps first, and then the call says `:not_converged`.

### Steps and results
- The reported steps are those of the final fit, from the starting cell and the given corrections. `max_steps` counts them, whether they're accepted or reverted. The fits that looked for outliers obey the same rules, and aren't reported.
- A trial cell is reverted if its misfit is only equal, if it encloses no volume, or if a fitted line can't diffract in it.
- The damping starts at 0.001. It's multiplied by 10 after a reverted step, and divided by 10 after an accepted one, down to 1e-24.
- A fit that's stuck, or hasn't converged in 50 steps, tries one undamped leap to the best cell, which it finds through the reciprocal metric. That's reported as a trial step with a damping of 1e-24, and the damping goes on from there. Refined corrections leap with the cell. If no correction is refined, and the metric shows that no cell fits best, the fit ends.
- With a parameter held in a rhombohedral, monoclinic or triclinic cell, a fit that's on a ridge, or is still going after its leap, steps by the misfit's true curvature where that helps. Such a step is reported with the damping that the fit had.
- A fit has converged when no step could gain more than the misfit's rounding. A start that's already there gives no steps.
- A volume that's too large for an F64 is infinite.

### Outliers
- The level of the t test is 1% for the whole pattern.
- How far a line disagrees is judged by the slopes of the others' fit. If that's at an angle that they don't fix, it's judged by how much it really adds to their misfit, and a call that rejects it then says `:undetermined`.
- The others' fit plainly misses a line if Student's t, by how much the line really adds to their misfit, is over twice its limit. The line is then an outlier whatever the slopes say.
- A line within 0.000001° of where the others predict it is never an outlier.
- A line that the others put out of reach is judged like any other, by how far they miss its sin²θ.
- The search sets lines aside one at a time. If only two fix a parameter and they disagree, it goes on without one of them, which counts toward the limit of one line in three.
- Each fit that looks for outliers may take 500 steps, whatever `max_steps` is. If it runs out, it's taken to have no best cell.
