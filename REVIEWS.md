# Reviews

## 2027-01-07, at 127fd6b
I found no wrong answer from `divide`, `compare` or their divisions, and no panic. There are two bugs of speed, both under `:mean`. Times are from `stet build`, on a machine where a million scattered keys take 6 seconds in ten classes.

### Bugs
**1. Many items of weight 0 make `:mean` take minutes where seconds would do.** A catalog in which most products have no orders is such an input, and so is a map grid in which most cells have no people.

```stet
pairs = List.filled_by(n, i => (
  (i * i * 7919 + i * 104_729) % 1_000_000_007,
  if i % nth == 0 { 1 + i * i % 999_983 } else { 0 },
))
Values.weighted(pairs, pair => pair.0, pair => pair.1).divide(count, :mean)
```

| n | count | nth | It took | With 1 in place of each 0 | With the items of weight 0 left out |
|-|-|-|-|-|-|
| 1,000,000 | 10 | 100 | **72 s** | 6 s | 0.04 s, at the same cost |
| 1,000,000 | 10 | 10 | **64 s** | not timed | not timed |
| 1,000,000 | 10 | 2 | **45 s** | not timed | not timed |
| 20,000 | 1,000 | 10 | **156 s** | 9 s | 0.3 s, at the same cost |

These should take about as long as other weights do. README.md promises 2 to 17 seconds for a million keys in ten classes, and none of its exceptions applies: there's no far-out key, repeating run or pin. The first row takes 13 seconds by `:median`, and 3 by `:maximum`. Random keys and weights are as slow as these.

**2. Far-out keys cost several times what README.md allows for them.**
- For i in `0..5000`, take the key i and the weight `1 + i * i * i % 1_000_000_007`, but make the last key `Int.max_value()`, as a caller might for "unknown". `divide(400, :mean)` took **84 s**. README.md gives "up to 18 seconds" for just this case. With 10^15 as the last key, it takes 0.7 s.
- Take a million consecutive keys, half from each end of Int, with random weights of up to 10^12. `divide(10, :mean)` took **62 s**, and README.md promises at most 17, since it warns only about hundreds of classes. Few users would have this input.

### For the owner to decide
- **A rebuilt division can give a wrong class with no warning.** README.md said to keep `lookup`, and that isn't enough for a legend. The ticket's case 4, rebuilt from its `classes`, `cost` and `lookup`, breaks at -2 and 14 and not at -5 and 10, so the key 10 gets class 1 and not 2. It needs `moved_breaks` too, which the next commit adds to README.md. Case 5, rebuilt without `lookup`, puts a length of 16 in the box of 15, and 61 in the box of 60. Should a caller be able to leave those fields out?
- **An item of weight 0 can get a far-off color.** The keys 1, 2, 3, 100 and 101, where only 3 weighs 0, divide by the mean into 1 to 2 and 3 to 101. Yet `class_for(3)` is 0, so a late district with the same key gets the other color. Both follow NOTES.md.
- **Limits that plainly can't be met are refused slowly.** Asking a million items for 101 classes with `min_items: 10_000` took 35 s and 1 GB to give `:limits_unmet`. That's within the stated k n log n.
- **`compare` with many classes is costly.** With 99,999 pins among a million items, and weights of up to a billion, six choices took 106 s, where one division takes 18. Every count for 3,000 items took 1.6 GB, and 24 s with such weights. README.md's 6 seconds is about right for weights of up to a thousand.

### What I tried
- From another project, after `stet add`, I compared 102,000 calls of `divide` and `compare` with an exact model of my own, on up to 60 items. About 37,000 gave divisions, and the rest refusals. Every class, break, cost, gain, message and answer of `class_for` agreed. They had ties, equal keys, no items, weights of 0, all four limits, steps, lists and pins, and both ends of Int in each argument.
- 32,000 fractions of up to thousands of digits agreed with it in lowest terms, text, `to_fixed`, `to_float` and `to_int`, including halves and the ends of a float's range.
- The README's three examples print what it shows.
- I timed about 55 shapes and sizes of input. A million calls of `class_for` never took over 0.4 s, even with a million classes.
- I read each sentence under "What's proved" against its claims, and found no rule that they leave out. The claims share `lookup_for` with the code, so I gave `:maximum` the wrong rule in a copy, and the proof failed as it should. The claims on `Values.of` and `Values.weighted` are proved only for the item types in this package's own programs, and the rules of `class_for` only for a division as it was returned. README.md said both, but not plainly.

## 2027-01-08, at 513753d
I looked where the review above didn't: larger inputs, other targets, and what a caller does with an answer. I found no wrong answer and no panic. There's one more bug of speed under `:mean`, and the code hasn't changed, so the two above are still open. Times are from `stet build`, on a machine where a million scattered keys take 4 seconds in ten classes.

### Bugs
**3. Varied weights, followed by a long run of equal ones, make `:mean` take minutes where seconds would do.** A histogram with a long tail of 1s is such an input, and so is one whose upper keys all have a default weight. No weight is 0, and no key is far out.

```stet
tail = List.filled_by(n, i => (i, 1 + 1_000_000_000 / ((i + 1) * (i + 1))))
half = List.filled_by(n, i => (i, if i < n / 2 { 1 + i * i * i % 1_000_000_007 } else { 500_000_000 }))
Values.weighted(tail, pair => pair.0, pair => pair.1).divide(count, :mean)
```

| Input | n | count | It took | With no run |
|-|-|-|-|-|
| `half` | 20,000 | 1,000 | **319 s** | 5 s |
| `tail` | 1,000,000 | 80 | **174 s** | 30 s |
| `tail` | 65,536 | 512 | **83 s** | 10 s |

For the last column, I added `i * i % 1_000_003 % 3` to each weight of `tail`, and gave all of `half` the weights of its lower half. A run should take about as long as that. The first row takes 4 seconds by `:median`, and 20,000 keys that all weigh 1 take 6 by `:mean`.

README.md does warn of repeating runs, so the owner may accept the first and last rows. But it warns only about hundreds of classes, and the longest time that it gives is 18 seconds. The second row is outside that warning, and its times allow 80 classes at most 136 seconds.

### For the owner to decide
- **Built as JavaScript, `:mean` is 60 to 100 times as slow.** A million random keys below a billion, with weights of 1 to 1,000, took **383 s** in ten classes from a caller built with `--lib js`. They took 10 s with `--lib wasm`, and 4 natively. 100,000 took 21 s, or 2.6 by `:median`. The answers agree. A map may well be drawn in a web page, so should README.md say that its times are native, and advise Wasm?
- **A division can't be saved as it is.** README.md speaks of saving one, but `json.encode(division)` and a `Bytes` record that holds one don't compile, since a Fraction has no format. A caller has to copy each field, and rebuild each Fraction with `big` and `Fraction.from_big`. That works, but README.md doesn't show it, and it invites the rebuilding mistakes in the review above.
- **Bug 2 needs no weights, nor hundreds of classes.** Take 200,000 items of weight 1, with the keys `(i * i * 7919 + i * 104_729) % 1_000_000_007 % 600_000`, and give every tenth `Int.min_value()` for "unknown". 50 classes by `:mean` took 29 s, and 3 with -10^12 for "unknown".
- **A caller can't prove that `classes[at]` is in range from `class_for`'s signature.** Under `must only panic explicitly`, `stet prove` rejects that index, which the README's box example uses. It's always in range, but the caller has to test it or prove it.

### What I tried
- From another project, I compared 6,600 calls of `divide` and `compare` with an exact model of my own, on up to 200 distinct keys and thousands of items, in up to 200 classes. All 75,000 divisions agreed in members, breaks, costs, gains and `class_for`, and the same calls were refused. They had ties, weights of 0, both ends of Int, limits, steps, lists and pins.
- On those, three rules that are only tested held: gains never grow, they aren't negative without a minimum size, and pinning a division's breaks, reversed and repeated, gives it back.
- Each measure found clumps that I'd planted, from a million items in ten classes to 20,000 in 1,000. The totals were exact, at up to 20,000 characters. Shifting, scaling, shuffling and mirroring 100,000 items changed only what it should.
- The proofs trust the library's sort, so I checked the members' order on 126 lists of up to 300,000 items, with many equal keys and both ends of Int.
- Items that are borrowed strings, bytes, a Map's entries or of a `unique type` work, as does a weight function with state. One `Values` gave the same answers to 60 calls of `parallel.map` as it did one at a time, and as `compare` did.
- In a copy, the tests pass with `--js` and `--wasm`, and `stet release` passes. So does `stet prove deps` in the caller.
- I timed about 150 runs, with skewed, bell-shaped, gridded and timestamp data, tight limits, and thousands of classes.
