# Notes

## Open questions about the spec
None.

## Rules that must always hold
1. Every trial step is accepted or reverted before the next begins, and a reverted step leaves my cell and my corrections exactly as they were.
2. My crystal system's ties hold exactly after every step, such as a = b and γ = 120° in a hexagonal cell.
3. The misfit never rises from one accepted step to the next.
4. A line whose three indices are all zero is refused.
5. The cell that I get is the best fit to the lines that were kept, and the misfit, errors and residuals are that cell's. If there's no such cell, I'm told so. It may only be a fit that no small change improves if I refine a correction or hold a parameter from a wild start, if I hold a parameter of a rhombohedral, monoclinic or triclinic cell and my pattern isn't well spread, or if a line is kept that the corrections take below 0° or past 180°.
6. No line is left out without my being told.
7. A parameter or a correction that I hold never moves, not even by rounding.
8. Adding the same amount to every angle and to the given offset changes only the offset, but for rounding: not the cell, the errors or the outliers.
9. If a line may be rejected, and the others are good and enough to check one another, a line that their fit plainly misses is never kept, whatever I hold or refine. When just that line is rejected, I get the answer that a weight of 0 on it would give.

## Other rules
- There's one wavelength for the whole pattern, and a line's angle is 2θ, in degrees.
- Each line counts as its own reading, even if another has the same angle.
- An outlier is a line that disagrees with the rest by more than their scatter can explain, at a level of 1% for the whole pattern. It's judged by a fit of the others with the same parameters held, and the same corrections held or refined. That goes even where the others fit best at an angle that they don't fix, so a call that rejects the line then says `:undetermined`.
- How far a line disagrees is judged by the slopes of the others' fit, unless that's at an angle that they don't fix. Then it's judged by how much it really adds to their misfit. Their fit plainly misses a line if Student's t, worked out that way, is over twice its limit, and then the line is an outlier whatever the slopes say.
- The search for outliers sets lines aside one at a time. It needn't resist several bad lines that agree, or be fast for thousands of lines.
- If leaving out either of two lines would let the rest fit about equally well, the others can't tell which is bad, and either may be rejected.
- The reported steps are those of the final fit, from the starting cell and the given corrections, to the lines that were kept. The fits that looked for outliers obey the same rules, and aren't reported.
- A fitted line that can't diffract in the starting cell fails the call. So a good line at 170° fails a start that's 0.4% too small. Whether a line can diffract depends on the cell alone, and not on the corrections.
- A line's calculated angle is its Bragg 2θ + z + (360/π) × (s/R) × cos θ. The offset z and the height s are each left out, held or refined.
- A given offset lies from −10° to 10°, a radius is positive and finite, and a given height is at most a tenth of it either way. They're checked in that order, and before any line is. A height with no radius is a bad radius, and a radius with no height is still checked. Refined values may pass the limits.
- A line that the corrections take below 0° or past 180° isn't refused. It's judged like any other, and is usually rejected.
- Any of a, b, c, α, β and γ may be held at its starting value, and then has an error of 0. Holding one holds those that are tied to it. Naming one twice, or naming an angle that the system fixes, changes nothing.
- The free parameters are those of the cell that are still refined, and the refined corrections. Only they count in whether the lines fix everything, in the errors, the volume's too, and in how many lines may be rejected.
- With a parameter held in a rhombohedral, monoclinic or triclinic cell, whether the lines fix the rest depends on the cell, and is judged in the starting one. So with a held, axial lines fix β unless it starts at 90°. It's judged again at the best fit, and the call says `:undetermined` if the kept lines don't fix an angle there, as when that's 90°.
- A best fit within about 0.0003° of such an angle counts as at it. So does one within about 0.3° where the lines' slopes are too faint for the steps to settle. Lines that barely fix an angle at any value may run out of steps first, and then the call says `:not_converged`.
- With no free parameter, a call takes no step, and still gives the misfit, residuals and outliers. With no fitted line, it fails as `:undetermined`.
- A well-spread pattern reaches its best fit from a cell 2% out and corrections of 0, when each truly shifts it by up to 0.5°. That goes for the best fit around any held parameters too.
- With a parameter held in a rhombohedral, monoclinic or triclinic cell, a pattern isn't well spread if its lines wouldn't fix the cell with nothing held, or if one line carries nearly all the weight.
- Every call gives the cell's volume. It and the corrections have errors just when the cell does, and a correction that isn't refined has an error of 0. A volume that's too large for an F64 is infinite.
- One bad line fails the whole call, even if its weight is 0. But a line of weight 0 may be out of reach.
- A line's 2θ is at least 1e-20°, and less than 180°. Its weight is 0, or from 1e-100 to 1e100. That's so that the misfit can neither overflow nor vanish.
- A trial cell is reverted if its misfit is only equal, if it encloses no volume, or if a fitted line can't diffract in it.
- The leap can miss too, where weights differ by about 1e8 or more, the best cell is all but flat, or the lines barely fix a refined correction. The call then says `:not_converged`.
- The damping starts at 0.001. It's multiplied by 10 after a reverted step, and divided by 10 after an accepted one, down to 1e-24.
- A fit that's stuck, or hasn't converged in 50 steps, tries one undamped leap to the best cell, which it finds through the reciprocal metric. That's reported as a trial step with a damping of 1e-24, and the damping goes on from there. Refined corrections leap with the cell. Held parameters stay where they are. If no correction is refined, and the metric shows that no cell fits best, the fit ends.
- With a parameter held in a rhombohedral, monoclinic or triclinic cell, a fit that's on a ridge, or is still going after its leap, steps by the misfit's true curvature where that helps. Such a step is reported with the damping that the fit had.
- A fit has converged when no step could gain more than the misfit's rounding. A start that's already there gives no steps.
- `max_steps` counts the accepted and reverted steps of the reported fit. If that runs out, the call fails with `:not_converged`, so the limit never changes what a call returns.
- Each fit that looks for outliers may take 500 steps, whatever `max_steps` is. If it runs out, it's taken to have no best cell, and no line is rejected on its word.
- A parameter that the lines fix 1e10 times more weakly than another counts as undetermined. That's judged in the starting cell, so a start with one length about 1e5 times too long can fail that way too.
- A line within 0.000001° of where the others predict it is never an outlier.
- A line that the others put out of reach is judged like any other, by how far they miss its sin²θ.
- A line can be an outlier however heavy it is, so a huge weight doesn't protect it.
- The only line that fixes a parameter is never an outlier. If only two fix it and they disagree, both are kept. The search goes on without one of them, which counts toward the limit of one line in three.
