# Notes

## Rules that must always hold
1. My variants can still be blended: they come back with the same kinds of segments in the same order, and with the same number of handles in each. As TrueType points, they have the same number in each contour, on and off the curve in the same order.
2. My endpoints never move, and nothing that I drew is dropped or reordered, not even an endpoint that lies midway between two handles. TrueType points leave out only a last point that repeats the start in every variant, and are reversed only if I ask.
3. Every request that isn't refused gets an answer, and no part of it is farther from my curve than the tolerance. Nor is any blend of the results farther than that from the same blend of my originals, even where cubics became lines. For TrueType that holds, down to a tolerance of 1, of the points that I write into the font, which are whole, from -16384 to 16383, with no rounding left to do.
4. A converted curve leaves and arrives in the directions that mine did, so smooth joins stay smooth. In whole units, a horizontal or vertical end stays exactly so, and the handle next to any end is ahead of it, never on it, and within 0.75 units of my tangent line. A cubic that's a single point is exempt.
5. No curve gets more pieces than it takes for all its variants to pass the error bound, and in whole units to keep the range and rule 4. If the handles of `convert_all` would do once they're rounded, TrueType points take no more pieces than it does. An error of exactly the tolerance may cost a piece, in whole units too.
6. If my variants don't correspond, they're refused, and I'm told the first contour and segment that differ.
7. A line that replaces my cubic covers the same ground, between the very same endpoints. A real bend is never flattened, however loose the tolerance.

## Other rules for curves and lines
- The pieces of a curve stand for equal steps of its parameter. There's no slow search for better steps or better handles.
- If a cubic's handle lies on its endpoint, the direction there is toward the next control point that doesn't. A new handle is never put on the endpoint that it's next to, unless the whole curve is one point. One that would fall very near is moved out along the tangent, by at most an eighth of the tolerance before any rounding to whole units. That counts toward the error, so it can cost a piece. The exception is a lone handle where two tangents cross, which has to stay there.
- In `convert` and `convert_all`, a cubic whose tangents don't meet ahead of both ends, such as an S, takes at least two pieces at any tolerance, unless it's straight to within README.md's figure for one piece. A tangent that misses the other endpoint by under about 1e-14 of the curve's largest coordinate counts as meeting there, and not ahead of it.
- A straight variant that has to stay a curve is fitted like any cubic, and can set the count.
- A handle that's on the line to within README.md's allowance is no bend, and sets no end direction for the line.
- A cubic is a single point only if all four of its points are exactly the same. Any other that ends at its start stays a curve, however small it is.
- An empty list of variants gives an empty list. Outlines without contours, and contours without segments, are kept.

## Other rules for TrueType points
- At each count, the handles are those that `convert_all` would place, rounded to the nearest unit with halves upward, or else stepped off an endpoint as README.md says. A lone handle that's out of range goes next to the start. No other positions are tried, so (0, 0), (33, 17), (67, 33), (100, 50) takes two pieces.

## Other rules for refusals
- Variants correspond only if the same contours are closed, and their quadratic segments have the same numbers of handles. A contour's points aren't rotated or reversed to find a match. Nor is a closing line added or removed, so a variant that spells one out doesn't correspond to one that leaves it implied.
- If a contour ends early, or is closed in only some variants, the segment that's named is the one just past its last. For a missing contour, it's segment 0.
- Of several problems, a bad tolerance is reported first, then a mismatch, and then the first bad place, by variant, contour and segment.
- For TrueType points, a start is judged wholly before the rest of segment 0, so a start that isn't whole is reported ahead of a handle there that's out of range. Within a start or a segment, out of range comes before not whole.
- For TrueType points, a cubic's handles have to be in range too, and 16383.5 is out of range. An open contour is refused even if it ends at its start.
