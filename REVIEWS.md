# Reviews

## 2027-01-07, at ee42830
I called the library from a program of my own, and compared it with a separate least-squares model.

- About 250,000 drawn calls covered all seven systems, held parameters, corrections, nearly right angles, h k 0 patterns, a misread or misindexed line, wild starts, extreme weights and angles near 0° and 180°. None panicked. The errors, the volume's too, matched the model's in the 15,000 fits where I compared them.
- In 4,000 patterns, the cell and the outliers didn't change when I reversed the lines, negated the indices, scaled the weights by 1e±100, added 7° to the angles and the offset, named a held parameter twice, or gave just enough steps.
- With nothing held, 10,000 calls gave exactly the answers of the build before parameters could be held.
- README.md's three programs print what it says. 10,000 lines take under 0.1 s with a held and no search for outliers.

I found two bugs. Both showed only with a length held in an oblique cell, and lines that couldn't fix that cell if nothing were held. Below, the wavelength is 1.5406, every weight is 1, the options are the defaults, and a line is h k l and 2θ.

### Bug 1: a badly misread line is kept, if the other lines fit best at β = 90°
**Input.** Monoclinic, from a = 5.8, b = 8.2, c = 7.1 and β = 90.6, which is the true cell, with `held: [:a, :c]`. The lines have a scatter of about 0.01°, and 2 1 0 is misread by 0.5°:

1 1 0 18.723; 0 2 0 21.663; 1 2 0 26.568; 2 0 0 30.807; **2 1 0 33.227**; 1 3 0 36.299; 2 2 0 37.989; 0 4 0 44.131; 2 3 0 45.568; 3 1 0 48.310.

**Right answer.** Line 4 is an outlier. The other nine fit best at b = 8.2019 and β = 90°, with a misfit of 0.00178, and that misses it by 0.5°, or over 30 times their scatter. So the call should reject it, or fail as it does for those nine alone. None of README.md's reasons for missing a line applies: it's the only bad one, two may be rejected, and eight lines depend on β.

**What it did.** It succeeded with no outliers, β = 94.15 ± 1.78 and a misfit of 0.214. Misread as 35.727, the line is still kept, and β = 100.3 ± 4.2. With fresh noise of 0.01°, the line was kept in 162 of 400 draws.

### Bug 2: from under 2% out, with equal weights, the answer is only a local best
**Input.** Triclinic, from a = 7.722, b = 6.931, c = 3.447, α = 90.082, β = 98.712 and γ = 90.454, with `held: [:a, :c]`. The true cell is 7.722, 6.870, 3.447, 88.52, 99.47 and 91.96, so the held values are exact. These are its first ten lines, with noise of 0.005°:

1 0 0 11.619; 0 1 0 12.887; 1 −1 0 17.110; 1 1 0 17.645; 2 0 0 23.351; 0 2 0 25.938; 0 0 1 26.188; 2 −1 0 26.404; 1 0 −1 26.893; 2 1 0 27.108.

**Right answer.** α = 88.80 ± 0.22 and γ = 91.923 ± 0.037, with a misfit of 5.70e-5. The model finds that, and so does the library from the true cell. Rule 5 of NOTES.md allows a local best only from a wild start, and NOTES.md calls a pattern well spread if no line carries nearly all the weight.

**What it did.** It succeeded with α = 90.93 ± 0.51 and γ = 91.575 ± 0.085, and a misfit of 1.60e-4, which is 2.8 times the best. Both angles are over four of their errors from the best fit.

In drawn cells with angles near 90°, this happened to 358 of some 4,600 patterns that only the held parameters made determinable, and to none of some 92,000 others. If such patterns aren't meant to count as well spread, it's NOTES.md that's wrong, and README.md should warn of them.

### For the owner to decide
README.md or NOTES.md names each of these gaps. I tried them, and they could hurt a user.

- **Good lines can fail when an angle fits best at 90°.** Bug 1's pattern with 2 1 0 at its right 32.727 fails with `:not_converged`, which tells the user to check the indices and the starting cell. So did 153 of 400 draws, though the held values were exact and a best cell exists. Only NOTES.md says so. It's slow too: 1,000 h k 0 lines took 34 s to fail that way, and 0.75 s to succeed with a held 0.08% longer. README.md says that holding can double the time.
- **One line that's out of reach fails the call, and isn't rejected.** In the silicon standard with all six held, 4 4 0 mistyped as 4 4 5 gives `:out_of_reach(7)`. A good 4 4 4 at 158.65° does the same from a = 5.33, which is under 2% out. The failure does name the line.
- **A bad line that alone fixes a parameter gives a wrong value with a tiny error.** Six h k 0 lines of quartz, and 1 0 2 misread by 0.5°, give c = 5.3139 ± 0.0002 for a true 5.405, and every residual is small. With a good 1 0 1 too, both are kept, and c = 5.323 ± 0.011. Nothing in the result says that a line couldn't be checked.
- **A very heavy line can give a local best without warning.** With a length held in an oblique cell, and one line 1e7 times as heavy as the rest, 6 of 3,000 fits from 2% out did. That agrees with the open question in NOTES.md.
