# Notes

## Open questions about the spec
- **How is the error measured?** The spec doesn't say. Here it's the distance between the cubic and its replacement at the same parameter. That's never less than the gap between the two shapes, and it makes a blend of results stay within the tolerance of the same blend of originals. The price is that a straight cubic with unevenly spaced handles can take several pieces: a line 1000 long with both handles on its endpoints takes 8 at a tolerance of 1.
- **Smallest among which splits?** A curve is cut at equal steps of its parameter, with one rule for placing handles, and the count is the smallest for which that passes. Uneven cuts or other handles could sometimes do with fewer. A quarter circle of radius 1000 takes 5 at a tolerance of 1, where a search for the best handles, which would be much slower, finds 4.
- **How exactly does a single piece have to keep the end directions?** Here it's turned down if an end would turn by more than README.md's figure, even if it's within the tolerance. So a cubic that only looks straight, such as (0, 0), (33, 17), (67, 33), (100, 50), takes two pieces at any tolerance. Allowing a turn of a degree or so would save such pieces, but would put kinks in smooth joins.
- **Does a blend have to keep the end directions too?** Here only the variants do. If a curve is one piece, or has a handle that was moved out, a blend of the results may point another way than the blend of the originals, and put a kink in a smooth join. Halfway between (0, 0), (6, 0), (10, 4), (10, 10) and (0, 0), (6, 0), (16, 4), (20, 8), at a tolerance of 1, the end is off by 2 degrees. Two pieces would mend that one, but wouldn't be the smallest count.
- **Do end directions have to survive rounding to whole units?** Here they don't. A handle may be an eighth of the tolerance from its endpoint, and a lone one where the tangents cross may be far nearer, so rounding can put it on the endpoint. Keeping handles a unit away would take more pieces, and the size of the unit.
- **Is an original endpoint left out if it happens to lie midway between two handles?** Here it never is. Only the joints that the conversion adds are left out.
- **Does a line in one variant correspond to a curve in another?** Here it doesn't, so those variants are refused.

## Rules that must always hold
1. My variants can still be blended: they come back with the same kinds of segments in the same order, and with the same number of handles in each.
2. My endpoints never move, and nothing that I drew is dropped or reordered.
3. No part of a converted curve is farther from my curve than the tolerance.
4. A converted curve leaves and arrives in the directions that mine did, so smooth joins stay smooth.
5. No curve gets more pieces than it takes for all its variants to pass the error bound.
6. If my variants don't correspond, they're refused, and I'm told the first contour and segment that differ.

## Other rules
- If a cubic's handle lies on its endpoint, the direction there is toward the next control point that doesn't. A new handle is never put on an endpoint, unless the whole curve is one point. One that would fall very near is moved out along the tangent, by at most an eighth of the tolerance. That counts toward the error, so it can cost a piece. The exception is a lone handle where two tangents cross, which has to stay there.
- A cubic never becomes a line, even if it's straight in every variant.
- A cubic whose tangents don't meet ahead of both ends, such as an S, takes at least two pieces at any tolerance, unless it's straight to within README.md's figure for one piece. A tangent that misses the other endpoint by under about 1e-14 of the curve's largest coordinate counts as meeting there, and not ahead of it.
- Variants correspond only if the same contours are closed, and their quadratic segments have the same numbers of handles. A contour's points aren't rotated or reversed to find a match.
- If a contour ends early, or is closed in only some variants, the segment that's named is the one just past its last. For a missing contour, it's segment 0.
- A closing line is neither added nor removed, so a variant that spells one out doesn't correspond to one that leaves it implied.
- An empty list of variants gives an empty list. Outlines without contours, and contours without segments, are kept.
- Of several problems, a bad tolerance is reported first, then a mismatch, and then the first segment with a bad coordinate or too fine a tolerance, by variant and then by contour.
