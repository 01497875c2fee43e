# Reviews

## 2027-01-07, at 127fd6b
I found no wrong answer from `divide`, `compare` or their divisions, and no panic. There are two bugs of speed, both under `:mean`. Times are from `stet build`, on a machine where a million scattered keys take 6 seconds in ten classes.

### Bugs
**1. Many items of weight 0 make `:mean` take minutes where seconds would do.** A catalog in which most products have no orders is such an input, and so is a map grid in which most cells have no people.

```stet
pairs = List.filled_by(n, i => (
  (i * i * 7919 + i * 104_729) % 1_000_000_007,
  if i % nth == 0 { 1 + i * i % 999_983 } else { 0 },
))
Values.weighted(pairs, pair => pair.0, pair => pair.1).divide(count, :mean)
```

| n | count | nth | It took | With 1 in place of each 0 | With the items of weight 0 left out |
|-|-|-|-|-|-|
| 1,000,000 | 10 | 100 | **72 s** | 6 s | 0.04 s, at the same cost |
| 1,000,000 | 10 | 10 | **64 s** | not timed | not timed |
| 1,000,000 | 10 | 2 | **45 s** | not timed | not timed |
| 20,000 | 1,000 | 10 | **156 s** | 9 s | 0.3 s, at the same cost |

These should take about as long as other weights do. README.md promises 2 to 17 seconds for a million keys in ten classes, and none of its exceptions applies: there's no far-out key, repeating run or pin. The first row takes 13 seconds by `:median`, and 3 by `:maximum`. Random keys and weights are as slow as these.

**2. Far-out keys cost several times what README.md allows for them.**
- For i in `0..5000`, take the key i and the weight `1 + i * i * i % 1_000_000_007`, but make the last key `Int.max_value()`, as a caller might for "unknown". `divide(400, :mean)` took **84 s**. README.md gives "up to 18 seconds" for just this case. With 10^15 as the last key, it takes 0.7 s.
- Take a million consecutive keys, half from each end of Int, with random weights of up to 10^12. `divide(10, :mean)` took **62 s**, and README.md promises at most 17, since it warns only about hundreds of classes. Few users would have this input.

### For the owner to decide
- **A rebuilt division can give a wrong class with no warning.** README.md said to keep `lookup`, and that isn't enough for a legend. The ticket's case 4, rebuilt from its `classes`, `cost` and `lookup`, breaks at -2 and 14 and not at -5 and 10, so the key 10 gets class 1 and not 2. It needs `moved_breaks` too, which the next commit adds to README.md. Case 5, rebuilt without `lookup`, puts a length of 16 in the box of 15, and 61 in the box of 60. Should a caller be able to leave those fields out?
- **An item of weight 0 can get a far-off color.** The keys 1, 2, 3, 100 and 101, where only 3 weighs 0, divide by the mean into 1 to 2 and 3 to 101. Yet `class_for(3)` is 0, so a late district with the same key gets the other color. Both follow NOTES.md.
- **Limits that plainly can't be met are refused slowly.** Asking a million items for 101 classes with `min_items: 10_000` took 35 s and 1 GB to give `:limits_unmet`. That's within the stated k n log n.
- **`compare` with many classes is costly.** With 99,999 pins among a million items, and weights of up to a billion, six choices took 106 s, where one division takes 18. Every count for 3,000 items took 1.6 GB, and 24 s with such weights. README.md's 6 seconds is about right for weights of up to a thousand.

### What I tried
- From another project, after `stet add`, I compared 102,000 calls of `divide` and `compare` with an exact model of my own, on up to 60 items. About 37,000 gave divisions, and the rest refusals. Every class, break, cost, gain, message and answer of `class_for` agreed. They had ties, equal keys, no items, weights of 0, all four limits, steps, lists and pins, and both ends of Int in each argument.
- 32,000 fractions of up to thousands of digits agreed with it in lowest terms, text, `to_fixed`, `to_float` and `to_int`, including halves and the ends of a float's range.
- The README's three examples print what it shows.
- I timed about 55 shapes and sizes of input. A million calls of `class_for` never took over 0.4 s, even with a million classes.
- I read each sentence under "What's proved" against its claims, and found no rule that they leave out. The claims share `lookup_for` with the code, so I gave `:maximum` the wrong rule in a copy, and the proof failed as it should. The claims on `Values.of` and `Values.weighted` are proved only for the item types in this package's own programs, and the rules of `class_for` only for a division as it was returned. README.md said both, but not plainly.
