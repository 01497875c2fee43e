# Notes

## Open questions about the spec
- **Is "distance from the mean" squared?** It is here, as in Fisher's and Jenks's natural breaks, since the mean is the point that makes squared distances smallest. Distances from the median and up to the maximum aren't squared. It matters: 0, 1, 4 and 8 get their one break at 4, and would get it at 8 with plain distances.
- **What is a class's size?** The spec says "minimum class sizes" once and "size limits" once. A caller may set a minimum and a maximum, on both the number of items and their weight.
- **Should an item of weight 0 count toward a class's maximum?** It does here, so a product with no orders still has to fit a box. Two boxes for lengths 10, 20 and an unordered 1000 are 20 and 1000. Ignoring it would give 10 and 20, and a caller can get that by leaving it out.
- **Which class gets a key of weight 0 that lies between two?** Here it's the higher, where the limits allow, since the lowest breaks win a tie. So 1, 2, 100 and 101, with an empty district at 3, give a legend of 1 to 2 and 3 to 101. The alternative is the nearer class.

## Rules that must always hold
1. No other division into that many consecutive classes, within my limits, costs less.
2. Every item is in exactly one class, and items with equal keys are in the same one.
3. I get the number of classes that I asked for, each within my limits, and I'm refused only if that can't be done.
4. Costs, representatives and gains are exact, however large my keys and weights are.
5. The order of my items never changes the breaks.

## Other rules
- If several keys of a class are medians, the lowest represents it.
- An item of weight 0 costs nothing, but is put in a class and counts as one of its items. A class that weighs nothing has its lowest key as its mean and its median.
