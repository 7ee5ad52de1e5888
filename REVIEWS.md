# Reviews

## 2027-01-07, at ee42830
I called the library from a program of my own, and compared it with a separate least-squares model.

- About 250,000 drawn calls covered all seven systems, held parameters, corrections, nearly right angles, h k 0 patterns, a misread or misindexed line, wild starts, extreme weights and angles near 0° and 180°. None panicked. The errors, the volume's too, matched the model's in the 15,000 fits where I compared them.
- In 4,000 patterns, the cell and the outliers didn't change when I reversed the lines, negated the indices, scaled the weights by 1e±100, added 7° to the angles and the offset, named a held parameter twice, or gave just enough steps.
- With nothing held, 10,000 calls gave exactly the answers of the build before parameters could be held.
- README.md's three programs print what it says. 10,000 lines take under 0.1 s with a held and no search for outliers.

I found two bugs. Both showed only with a length held in an oblique cell, and lines that couldn't fix that cell if nothing were held. Below, the wavelength is 1.5406, every weight is 1, the options are the defaults, and a line is h k l and 2θ.

### Bug 1: a badly misread line is kept, if the other lines fit best at β = 90°
**Input.** Monoclinic, from a = 5.8, b = 8.2, c = 7.1 and β = 90.6, which is the true cell, with `held: [:a, :c]`. The lines have a scatter of about 0.01°, and 2 1 0 is misread by 0.5°:

1 1 0 18.723; 0 2 0 21.663; 1 2 0 26.568; 2 0 0 30.807; **2 1 0 33.227**; 1 3 0 36.299; 2 2 0 37.989; 0 4 0 44.131; 2 3 0 45.568; 3 1 0 48.310.

**Right answer.** Line 4 is an outlier. The other nine fit best at b = 8.2019 and β = 90°, with a misfit of 0.00178, and that misses it by 0.5°, or over 30 times their scatter. So the call should reject it, or fail as it does for those nine alone. None of README.md's reasons for missing a line applies: it's the only bad one, two may be rejected, and eight lines depend on β.

**What it did.** It succeeded with no outliers, β = 94.15 ± 1.78 and a misfit of 0.214. Misread as 35.727, the line is still kept, and β = 100.3 ± 4.2. With fresh noise of 0.01°, the line was kept in 162 of 400 draws.

### Bug 2: from under 2% out, with equal weights, the answer is only a local best
**Input.** Triclinic, from a = 7.722, b = 6.931, c = 3.447, α = 90.082, β = 98.712 and γ = 90.454, with `held: [:a, :c]`. The true cell is 7.722, 6.870, 3.447, 88.52, 99.47 and 91.96, so the held values are exact. These are its first ten lines, with noise of 0.005°:

1 0 0 11.619; 0 1 0 12.887; 1 −1 0 17.110; 1 1 0 17.645; 2 0 0 23.351; 0 2 0 25.938; 0 0 1 26.188; 2 −1 0 26.404; 1 0 −1 26.893; 2 1 0 27.108.

**Right answer.** α = 88.80 ± 0.22 and γ = 91.923 ± 0.037, with a misfit of 5.70e-5. The model finds that, and so does the library from the true cell. Rule 5 of NOTES.md allows a local best only from a wild start, and NOTES.md calls a pattern well spread if no line carries nearly all the weight.

**What it did.** It succeeded with α = 90.93 ± 0.51 and γ = 91.575 ± 0.085, and a misfit of 1.60e-4, which is 2.8 times the best. Both angles are over four of their errors from the best fit.

In drawn cells with angles near 90°, this happened to 358 of some 4,600 patterns that only the held parameters made determinable, and to none of some 92,000 others. If such patterns aren't meant to count as well spread, it's NOTES.md that's wrong, and README.md should warn of them.

### For the owner to decide
README.md or NOTES.md names each of these gaps. I tried them, and they could hurt a user.

- **Good lines can fail when an angle fits best at 90°.** Bug 1's pattern with 2 1 0 at its right 32.727 fails with `:not_converged`, which tells the user to check the indices and the starting cell. So did 153 of 400 draws, though the held values were exact and a best cell exists. Only NOTES.md says so. It's slow too: 1,000 h k 0 lines took 34 s to fail that way, and 0.75 s to succeed with a held 0.08% longer. README.md says that holding can double the time.
- **One line that's out of reach fails the call, and isn't rejected.** In the silicon standard with all six held, 4 4 0 mistyped as 4 4 5 gives `:out_of_reach(7)`. A good 4 4 4 at 158.65° does the same from a = 5.33, which is under 2% out. The failure does name the line.
- **A bad line that alone fixes a parameter gives a wrong value with a tiny error.** Six h k 0 lines of quartz, and 1 0 2 misread by 0.5°, give c = 5.3139 ± 0.0002 for a true 5.405, and every residual is small. With a good 1 0 1 too, both are kept, and c = 5.323 ± 0.011. Nothing in the result says that a line couldn't be checked.
- **A very heavy line can give a local best without warning.** With a length held in an oblique cell, and one line 1e7 times as heavy as the rest, 6 of 3,000 fits from 2% out did. That agrees with the open question in NOTES.md.

## 2027-01-07, at 4a4185f
The code is as it was for the review above, so I looked elsewhere, and mostly at which lines are rejected. I called the library from a program of my own, and checked both bugs against a separate least-squares model.

- I planted one or two misread, misindexed or swapped lines in some 175,000 drawn patterns, and tried likely slips in each line of the silicon, quartz and gypsum patterns. Both bugs came from that.
- Good patterns with 3 to 60 lines to spare lost a line up to 2.6% of the time, and mostly 1% to 2%, as README.md says. That covered unequal weights, angles rounded to 0.02°, both corrections, and a wholly held cell.
- Some 32,000 fits from 2% out, at wavelengths from 0.12 to 4.2 and with lengths up to 120, fitted as well as they did from the true cell, apart from 19 with a line out of reach. Giving the lengths in metres changed no misfit.
- In 4,800 patterns, the answer was the same with the outliers given a weight of 0, and with the largest `max_steps`. Starting again from the answer took no step, except in six whose refined corrections were past the limits on given ones. Triclinic with α and γ held at 90° matched monoclinic.
- 1,000 lines took under 2 s with both corrections, 50 bad lines or a start three times too large, and 6 s at worst with one line 1e8 times as heavy as the rest. Nothing panicked.

I found two bugs, numbered on from those above, which are still open. In each, one line is bad and two may be rejected, and at least three good lines depend on each parameter. So none of README.md's reasons for missing a line applies. The wavelength is 1.5406, every weight is 1, the options are the defaults, and a line is h k l and 2θ.

### Bug 3: with a parameter held, a misindexed line is kept and a good one is rejected
**Input.** The gypsum of TICKET.md's case 6, with one more line. It's monoclinic, from a = 5.7, b = 15.2, c = 6.5 and β = 118.4, with `held: [:beta]`. 1 2 −1 is misindexed as 1 2 −3:

0 2 0 11.636; 1 1 0 18.684; 0 2 1 19.375; **1 2 −3 20.727**; 0 4 0 23.385; 1 3 0 25.017; 1 4 −1 29.115; 2 2 −1 33.702; 1 5 0 34.505.

**Right answer.** The outliers are `[3]`, and c = 6.5191 ± 0.0019. The other eight lines have a misfit of 6.9e-5, and miss that one by 22.8°. Leaving out any other line gives 1.7 or more. With nothing held, the library does reject it.

**What it did.** It succeeded with the outliers `[2]`, which is the good 0 2 1. It gave c = 18.5 ± 1.6, a volume of 1441 for a true 495, and a misfit of 1.72. The bad line's residual is −0.10, the smallest of all, so the residuals point away from it too.

With 1 1 0 misindexed as 1 1 2 instead, it rejects the good lines `[2, 7]`, and gives c = 234 ± 84. Both slips also go wrong in case 6's own eight lines, with β held or with a. It's rare in drawn patterns: one of some 12,000 with parameters held and at most one correction lost good lines this way.

### Bug 4: with both corrections refined, a line that's misread by 1° is kept
**Input.** README.md's silicon, with one more line. It's cubic, from a = 5.42, with `Alignment(offset: :refined(0.0), height: :refined(0.0), radius: 240.0)`, and nothing held. 1 1 1 is at 28.524, but is misread:

**1 1 1 29.524**; 2 2 0 47.380; 3 1 1 56.203; 4 0 0 69.206; 3 3 1 76.455; 4 2 2 88.104; 5 1 1 95.030; 4 4 0 106.782; 5 3 1 114.166.

**Right answer.** The outliers are `[0]`, and a = 5.4309 ± 0.0016, with an offset of 0.07 ± 0.11. The other eight lines have a misfit of 2.3e-5, and keeping this one makes it 0.44, so Student's t is about 300. README.md warns of absurd values from lines that barely fix the corrections, but these eight fix them well enough. The library does reject the line if it's out by only 0.5° or 0.8°, or if just one correction is refined.

**What it did.** It succeeded with no outliers, a = 6.81 ± 0.47, an offset of 101° and a height of −201. The largest residual is the good 5 3 1's. The line is also kept when it's out by 2°, 3° or 5°, or is misindexed as 1 1 0, which gives a = 12.6 ± 1.0.

In README.md's own eight lines, 0.6° is enough. With a tenth line, 6 2 0 at 127.616, these slips are all caught. In drawn patterns with both corrections, a lone bad line was kept in 45 of some 17,600, and four of those lost good lines in its place.

### For the owner to decide
- **A peak that's listed under two sets of indices makes good lines look like outliers.** Each copy counts as a separate reading, and nothing in README.md warns of that. Nine good quartz lines lost one in 1.3% of 2,000 draws. With 1 0 1 also listed as 0 1 1, and likewise 1 0 2, 2 1 1 and 2 0 3, it was 7%. Gypsum's eight lines, each given twice, lost some in 55%, against 0.7% when given once, and the errors are 42% smaller.
- **Two bad lines that agree can give a wrong value with a small error.** README.md names this gap. Take a tetragonal cell from a = 10.111 and c = 5.123, with 1 0 0 8.767; 1 1 0 12.408; **0 0 1 16.861**; 2 0 0 17.589; **1 0 1 18.941**; 2 1 0 19.690; 2 0 1 24.767; 2 1 1 26.314; 3 1 0 27.990; 3 2 0 32.004. The two in bold are about 0.45° low. The good 2 0 1 and 2 1 1 are rejected, and c = 5.269 ± 0.007 for a true 5.121. The other eight lines fit 38 times better than the eight that were kept.
