# Notes

## Rules that must always hold
1. No other division into that many consecutive classes, within my limits, pins and permitted values, costs less.
2. Every item is in exactly one class, and items with equal keys are in the same one.
3. I get the number of classes that I asked for, each within my limits. I'm refused only if no such division exists, or my step is below 1.
4. Costs, representatives and gains are exact, however large my keys and weights are.
5. The order of my items never changes the breaks.
6. Every pin is a break, every break is permitted, and each item lies on the side of each break that its class does.
7. When I ask for a key's class, a key within a class's range gets that class, and a higher key never gets a lower class.
8. By the maximum, I never get a box that's too small, and I get no class only if no box fits.
9. I can't rebuild a division that answers differently just by leaving something out.

## Other rules
- If several keys of a class are medians, the lowest represents it. A class that weighs nothing has its lowest key as both its median and its mean.
- An item of weight 0 counts toward the limits on its class's number of items.
- A million questions to a division of ten classes take under a second, however many items it has.
