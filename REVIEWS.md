# Reviews

## 2027-01-08, at a0d397f
**No bug was found.**

### What was tried
A built caller of the package was checked by a separate program, which used exact fractions for straightness, for directions, and for the error at extreme scales.
- About 200,000 random families, with loops, cusps, single points and handles on or very near their ends. They ran from 1e-320 to 1e299 in size, down to the finest tolerance, and along the edges of TrueType's range. Also every cubic from (0, 0) on a 5 by 5 grid. None panicked, left the tolerance, turned an end by more than README.md allows, or had a bend flattened.
- 30,000 cubics made from known quadratics. Each that isn't straight came back as one piece, with its own handle.
- 30,000 curves with one thing changed. A looser tolerance never took more pieces, and moving a curve never changed its count. Running one backward did for 0.2% in whole units, where halves round upward, and for one that's straight to within rounding. TrueType points took no extra piece where plain rounding would plainly do.
- 40,000 families of several contours, with mismatches, empty and open contours, repeated points and reversing. Every list and every mismatch's place was right. So were the refusals at the edge of each range.
- 200,000 segments, contours, handles or variants in one call. The time grew about linearly, to 1.5 s at most.
- README.md's two examples, from a project that added the package, and the demo and the large script.

### For the owner to decide
README.md or NOTES.md allows each of these, but they could hurt a user. The tolerance is 1.
1. **A blend of straight cubics can lose a bow that's over the tolerance, with no warning.** It doesn't take an extreme pair. An upright stem (0, 0), (0, 0), (0, 600), (0, 600) and a slanted one (0, 0), (40, 200), (80, 400), (120, 600) both become lines, though their average bows by 2.9 units. This is NOTES.md's second question.
2. **Most slanted edges with handles at their thirds stay curves.** Thirds aren't exact in floats. (100, 0), (133.33333333333334, 233.33333333333334), (166.66666666666669, 466.6666666666667), (200, 700) keeps one handle, at (150, 350) as TrueType points. Of 10,000 such edges with whole ends from 0 to 1000, 17% became lines, and with four variants, 0.1% did. The shape is right, but the handle still has to be deleted by hand.
3. **One variant that isn't straight brings back all six handles of a straight stem,** even if that variant is just a point, as where an edge collapses in one master. (0, 0), (0, 0), (500, 0), (500, 0) beside four points at (0, 0) gets six handles in each, though two lines would blend and draw the same. This belongs with NOTES.md's first question.
4. **In TrueType points, a smooth join can get a corner of 45 degrees, about a unit long.** (0, 0), (1, 1), (100, 100), (300, 200) leaves along the diagonal, but gets the first handle (1, 0). A line that arrives along that diagonal no longer joins it smoothly.
