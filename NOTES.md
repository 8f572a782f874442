# Notes

## Open questions about the spec
- **Should a handle that plain rounding leaves one unit from its endpoint go to the best neighbor too?** (100, 100), (99, 101), (0, 200), (-200, 300) leaves along a diagonal, but its first handle rounds from (99.5, 100.5) to (100, 101), which is a corner of 45 degrees. It doesn't land on its endpoint, and the ticket keeps all other handles as they were, so it stays.
- **Is there a limit to the pieces that diagonal steps may cost?** At a tolerance of 1, such a step can fail when the next handle rounds outward too, and every variant has to pass at one count. Random curves with half their handles short took 9% more pieces with two variants, and 80% more with 30. With 500 variants that span the grid, they took about 900 each, where steps along an axis took 40. The ticket allows a cost, so none is refused or moved.

## Rules that must always hold
1. My variants can still be blended: they come back with the same kinds of segments in the same order, and with the same number of handles in each. As TrueType points, they have the same number in each contour, on and off the curve in the same order.
2. My endpoints never move, and nothing that I drew is dropped or reordered. TrueType points leave out only a last point that repeats the start in every variant, and are reversed only if I ask.
3. No part of a converted curve is farther from my curve than the tolerance. For TrueType that holds of the points that I write into the font, which are whole, from -16384 to 16383, with no rounding left to do.
4. A converted curve leaves and arrives in the directions that mine did, so smooth joins stay smooth. In whole units, a horizontal or vertical end stays exactly so, and the handle next to any end is ahead of it, never on it, and within 0.75 units of my tangent line. A cubic that's a single point is exempt.
5. No curve gets more pieces than it takes for all its variants to pass the error bound, and in whole units to keep the range and rule 4. If the handles of `convert_all` would do once they're rounded, TrueType points take no more pieces than it does. An error of exactly the tolerance may cost a piece, in whole units too.
6. If my variants don't correspond, they're refused, and I'm told the first contour and segment that differ.
7. A line that replaces my cubic covers the same ground, between the very same endpoints.
8. A real bend is never flattened into a line, however loose the tolerance.
9. A blend of my converted variants never strays from the same blend of my originals by more than the tolerance, even where cubics became lines.
10. Every request that isn't refused gets an answer within the tolerance, down to a tolerance of 1 in TrueType points.

## Other rules
- Error is the distance between the cubic and the curve that replaces it, at the same parameter. A line that replaces a straight cubic, or a blend of such lines, is judged only by the ground that it covers. A blend is a weighted average, with no weight below 0.
- The count is the smallest for equal steps of the parameter and the package's own handles. There's no slow search for better ones.
- In `convert` and `convert_all`, a single piece may turn an end by no more than README.md's figure, and directions needn't survive rounding.
- Blends needn't keep end directions.
- An original endpoint is never left out for lying midway between two handles.
- Refusals go by what's passed in. A line doesn't correspond to a curve, even a straight one, and a tolerance can be too fine for a straight cubic.
- If a cubic's handle lies on its endpoint, the direction there is toward the next control point that doesn't. A new handle is never put on the endpoint that it's next to, unless the whole curve is one point. One that would fall very near is moved out along the tangent, by at most an eighth of the tolerance before any rounding to whole units. That counts toward the error, so it can cost a piece. The exception is a lone handle where two tangents cross, which has to stay there.
- In all three conversions, a cubic that's straight in every variant becomes a line to the same end, if the variants all run in the same direction, or each handle is the same fraction of the way along in all of them. Opposite directions aren't the same. Otherwise it stays a curve in all, where a straight variant is fitted like any cubic, and can set the count. It's straight if its ends differ, and both handles lie on the line between them, ends included, in either order. The tolerance plays no part. All of this is exact for whole coordinates in TrueType's range, and README.md gives the allowances for rounding in others. A handle that's on the line to within that allowance is no bend, and sets no end direction for the line.
- A cubic that's a single point agrees with any direction and any spacing, and becomes a line to that point when the other variants become lines. If it's a point in every variant, it keeps one handle. All four of its points have to be exactly the same, so any other cubic that ends at its start stays a curve, however small it is.
- Neighboring lines aren't merged, and a quadratic is kept even if it's straight.
- In `convert` and `convert_all`, a cubic whose tangents don't meet ahead of both ends, such as an S, takes at least two pieces at any tolerance, unless it's straight to within README.md's figure for one piece. A tangent that misses the other endpoint by under about 1e-14 of the curve's largest coordinate counts as meeting there, and not ahead of it.
- Variants correspond only if the same contours are closed, and their quadratic segments have the same numbers of handles. A contour's points aren't rotated or reversed to find a match.
- If a contour ends early, or is closed in only some variants, the segment that's named is the one just past its last. For a missing contour, it's segment 0.
- A closing line isn't added or removed to find a match, so a variant that spells one out doesn't correspond to one that leaves it implied.
- An empty list of variants gives an empty list. Outlines without contours, and contours without segments, are kept.
- Of several problems, in `convert` and `convert_all`, a bad tolerance is reported first, then a mismatch, and then the first segment with a bad coordinate or too fine a tolerance, by variant and then by contour.

## Other rules for TrueType points
- At each count, the handles are those that `convert_all` would place, rounded to the nearest unit with halves upward. A first or last handle that would land on its endpoint, or out of range, goes instead to whichever of that endpoint's eight neighbors is nearest in direction to the tangent. A lone handle that's out of range goes next to the start. No other positions are tried, so (0, 0), (33, 17), (67, 33), (100, 50) still takes two pieces.
- Every cubic's coordinates have to be in range, its handles' too, and 16383.5 is out of range.
- A tolerance that's under 1 or isn't finite is reported first, then a mismatch, and then the first bad place, by variant, contour and segment. A start is judged wholly before the rest of segment 0, so a start that isn't whole is reported ahead of a handle there that's out of range. Within a start or a segment, out of range comes before not whole. An open contour is refused even if it ends at its start.
