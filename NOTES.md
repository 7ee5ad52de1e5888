# Notes

## Open questions about the spec
- An angle says nothing about a length without a wavelength, and the spec names none. The caller passes one for the whole pattern, and a line's angle is taken to be 2θ, in degrees.
- The spec doesn't say what an outlier is. Here it's a line that disagrees with the rest by more than their scatter can explain.

## Rules that must always hold
1. Every trial step is accepted or reverted before the next begins, and a reverted step leaves my cell exactly as it was.
2. My crystal system's ties hold exactly after every step, such as a = b and γ = 120° in a hexagonal cell.
3. The misfit never rises from one accepted step to the next.
4. A line whose three indices are all zero is refused.
5. The cell that I get is the best fit to the lines that were kept, and the misfit, errors and residuals are that cell's. If there's no such cell, I'm told so.
6. No line is left out without my being told.
