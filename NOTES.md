# Notes

## Open questions about the spec
- Does a run of equal weights have to be quick even if its keys aren't evenly spaced? I took it that it needn't. With gaps that repeat a pattern, such as 3, 3, 4, it's still slow in hundreds of classes, and README.md gives the times.

## Rules that must always hold
1. No other division into that many consecutive classes, within my limits, pins and permitted values, costs less.
2. Every item is in exactly one class, and items with equal keys are in the same one.
3. I get the number of classes that I asked for, each within my limits. I'm refused only if no such division exists, or my step is below 1.
4. Costs, representatives and gains are exact, however large my keys and weights are.
5. The order of my items never changes the breaks.
6. Every pin is a break, every break is permitted, and each item lies on the side of each break that its class does.
7. When I ask for a key's class, a key within a class's range gets that class, and a higher key never gets a lower class.
8. By the maximum, I never get a box that's too small, and I get no class only if no box fits.
9. I can't rebuild a division that answers differently just by leaving something out.

## Other rules
- The distance from the mean is squared. Distances from the median and up to the maximum aren't.
- Size limits cover both the number of items and their weight, each with a minimum and a maximum.
- If several keys of a class are medians, the lowest represents it.
- An item of weight 0 costs nothing, but is put in a class and counts as one of its items. A class that weighs nothing has its lowest key as its mean and its median.
- An item of weight 0 counts toward its class's maximum, so a product with no orders still has to fit a box.
- An item of weight 0 between two classes joins the higher, where the limits, pins and permitted values allow.
- A break at b puts the keys below b in lower classes, and the rest in higher ones. It needn't be a key, and every class still has an item.
- A caller may permit the multiples of a step, including zero and negative ones, or the values of a list, but not both. An empty list permits none.
- A pin is permitted even if it's off the step or the list. Order and repeats don't matter in pins or in a list.
- The break reported between two classes is the pin there. With no pin, it's the step's or the list's value there that's nearest halfway between their keys, the higher on a tie. With none of those given, it's the higher class's lowest key.
- A refusal is the first of these that applies: a step below 1; no classes or too few keys; the lowest pin that would leave a class empty; a count that the pins and permitted values rule out, with the fewest and the most that they allow; the size limits.
- A comparison lists each count that's possible, and is refused for its count only if its maximum is below the fewest.
- Any Int can be a pin or a listed value, and any positive one a step. Time doesn't depend on how many multiples lie between the keys.
- Any division, including one from a comparison, gives the class for any Int, as a position from 0. The caller gives only the key.
- By the maximum, a key gets the class with the lowest representative at or above it, wherever the breaks are. A key above them all has no class.
- By the mean or the median, every key has a class. With a step, a list or a pin, its position is the number of breaks at or below the key. With none of those, a key outside every class's range gets the class whose representative is exactly nearest, the higher on a tie.
- Asking adds no item, so it changes no class or cost, and a class that's at its size limit can be the answer.
- A million questions to a division of ten classes take under a second, however many items it has.
