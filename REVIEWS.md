# Reviews

## 2027-01-08, at a0d397f
**No bug was found.**

### What was tried
A built caller of the package was checked by a separate program, which used exact fractions for straightness, for directions, and for the error at extreme scales.
- About 200,000 random families, with loops, cusps, single points and handles on or very near their ends. They ran from 1e-320 to 1e299 in size, down to the finest tolerance, and along the edges of TrueType's range. Also every cubic from (0, 0) on a 5 by 5 grid. None panicked, left the tolerance, turned an end by more than README.md allows, or had a bend flattened.
- 30,000 cubics made from known quadratics. Each that isn't straight came back as one piece, with its own handle.
- 30,000 curves with one thing changed. A looser tolerance never took more pieces, and moving a curve never changed its count. Running one backward did for 0.2% in whole units, where halves round upward, and for one that's straight to within rounding. TrueType points took no extra piece where plain rounding would plainly do.
- 40,000 families of several contours, with mismatches, empty and open contours, repeated points and reversing. Every list and every mismatch's place was right. So were the refusals at the edge of each range.
- 200,000 segments, contours, handles or variants in one call. The time grew about linearly, to 1.5 s at most.
- README.md's two examples, from a project that added the package, and the demo and the large script.

### For the owner to decide
README.md or NOTES.md allows each of these, but they could hurt a user. The tolerance is 1.
1. **A blend of straight cubics can lose a bow that's over the tolerance, with no warning.** It doesn't take an extreme pair. An upright stem (0, 0), (0, 0), (0, 600), (0, 600) and a slanted one (0, 0), (40, 200), (80, 400), (120, 600) both become lines, though their average bows by 2.9 units. This is NOTES.md's second question.
2. **Most slanted edges with handles at their thirds stay curves.** Thirds aren't exact in floats. (100, 0), (133.33333333333334, 233.33333333333334), (166.66666666666669, 466.6666666666667), (200, 700) keeps one handle, at (150, 350) as TrueType points. Of 10,000 such edges with whole ends from 0 to 1000, 17% became lines, and with four variants, 0.1% did. The shape is right, but the handle still has to be deleted by hand.
3. **One variant that isn't straight brings back all six handles of a straight stem,** even if that variant is just a point, as where an edge collapses in one master. (0, 0), (0, 0), (500, 0), (500, 0) beside four points at (0, 0) gets six handles in each, though two lines would blend and draw the same. This belongs with NOTES.md's first question.
4. **In TrueType points, a smooth join can get a corner of 45 degrees, about a unit long.** (0, 0), (1, 1), (100, 100), (300, 200) leaves along the diagonal, but gets the first handle (1, 0). A line that arrives along that diagonal no longer joins it smoothly.

## 2027-01-08, at 35e402b
**No bug was found.** The last review used mostly random curves, so this one used real glyphs, the piece counts, and searches for the worst case. The four points above still stand.

### What was tried
All but the last went through a built caller of the package.
- The 107,028 contours of 22 DejaVu fonts, as TrueType points. Each came back point for point, forward and reversed. So did each one with its lines and single quadratics written as cubics.
- 2,500 families of matching contours from those fonts, with 37,000 cubics made from their curves. Every curve and a random blend of each family stayed within the tolerance, in fractional and whole units. Rotating or scaling never changed a count, except that a rotated straight cubic could stay a curve, as in point 2 above.
- The counts of 11,600 of those curves' families, in both units, against a separate model with the same handles and a sampled error. Apart from 16 ties, they differed three times. There the tangents were parallel, and the package used one piece where the model tried none. The variants' order, or a repeated variant, changed nothing. Placing handles as cu2qu does took 1% more pieces.
- The package as it was before the last ticket. 27,000 requests that gave no line had the same answers, and a large one took the same time, to about 2%.
- Searches that changed a curve step by step to make it worse. No end turned by more than README.md's table allows, in 500,000 tries. The most pieces in whole units was 44, and no call panicked. The slowest curve per piece at a tolerance of 2e-10 took 25 ms.
- Tolerances up to the largest float, on the grid's edges. The finest tolerance that a refusal prints was accepted, and the float below it refused, at 1,000 scales.
- `stet release` of a copy passes, and the demo's picture is well-formed XML.

Builds for JavaScript or other machines weren't tried.

### For the owner to decide
README.md or NOTES.md allows each of these, but they could hurt a user. The tolerance is 1.
1. **Rounding only the endpoints, which is all that TrueType points ask for, turns a straight stem into ten handles with a hook.** Scale the stem (50, 0), (50, 0), (50, 700), (50, 700) from 1000 to 2048 units, and round its ends: (102, 0), (102.4, 0), (102.4, 1433.6), (102, 1434). The handles now set the directions, so it gets ten, and the first is (103, 0), at a right angle to the stem. With its handles rounded too, it's a line. README.md could say to move a handle along with its endpoint.
2. **A blend can have a kink where the blend of the cubics is smooth,** even if the handles at the join are equally long in each variant, which is how designers avoid kinks. Take (-67, -21), (-41, -20), (-19, -13), (0, 0), then (19, 13), (36, 31), (47, 52). Its second variant is (-70, 6), (-49, -3), (-23, -5), (0, 0), then (23, 5), (41, 14), (57, 28). The average of `convert_all`'s results turns by 1.05 degrees at (0, 0). That was the worst of 20,000 such joins, and 99% were under 0.35 degrees.
3. **Variants that run in opposite directions are accepted if their kinds of segments match.** The squares (0, 0), (100, 0), (100, 100), (0, 100) and (0, 0), (0, 100), (100, 100), (100, 0) come back with no warning, and their average has no area. A contour that starts at another corner is accepted by the same rule.
