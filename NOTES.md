# Notes

## Open questions about the spec
- **How is the error measured?** The spec doesn't say. Here it's the distance between the cubic and its replacement at the same parameter. That's never less than the gap between the two shapes, and it makes a blend of results stay within the tolerance of the same blend of originals. The price is that a straight cubic with unevenly spaced handles can take several pieces.
- **Smallest among which splits?** A curve is cut at equal steps of its parameter, with one rule for placing handles, and the count is the smallest for which that passes. Uneven cuts or other handles could sometimes do with fewer.
- **Is an original endpoint left out if it happens to lie midway between two handles?** Here it never is. Only the joints that the conversion adds are left out.
- **Does a line in one variant correspond to a curve in another?** Here it doesn't, so those variants are refused.

## Rules that must always hold
1. My variants can still be blended: they come back with the same kinds of segments in the same order, and with the same number of handles in each.
2. My endpoints never move, and nothing that I drew is dropped or reordered.
3. No part of a converted curve is farther from my curve than the tolerance.
4. A converted curve leaves and arrives in the directions that mine did, so smooth joins stay smooth.
5. No curve gets more pieces than it takes for all its variants to pass the error bound.
6. If my variants don't correspond, they're refused, and I'm told the first contour and segment that differ.
