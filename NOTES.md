# Notes

## Open questions about the spec
- **Is "distance from the mean" squared?** It is here, as in Fisher's and Jenks's natural breaks, since the mean is the point that makes squared distances smallest. Distances from the median and up to the maximum aren't squared.
- **What is a class's size?** The spec says "minimum class sizes" once and "size limits" once. A caller may set a minimum and a maximum, on both the number of items and their weight.

## Rules that must always hold
1. No other division into that many consecutive classes, within my limits, costs less.
2. Every item is in exactly one class, and items with equal keys are in the same one.
3. I get the number of classes that I asked for, each within my limits, and I'm refused only if that can't be done.
4. Costs, representatives and gains are exact, however large my keys and weights are.
5. The order of my items never changes the breaks.

## Other rules
- If several keys of a class are medians, the lowest represents it.
- An item of weight 0 costs nothing, but is put in a class and counts as one of its items. A class that weighs nothing has its lowest key as its mean and its median.
