# breaks
A Stet package that groups items along one whole-number key into the tightest possible classes, as for a map's colors or a shop's box sizes. No other division into that many consecutive classes, within your size limits, costs less. Equal keys share a class, costs are exact, and the order of the items never changes the breaks.

Add it with `stet add PATH_TO_THIS_FOLDER local/breaks`.

```stet
import local/breaks { Limits, Values }

data Product { length: Int, orders: Int }

fn main() {
  products = [
    Product { length: 30, orders: 410 },
    Product { length: 12, orders: 340 },
    Product { length: 60, orders: 25 },
    Product { length: 15, orders: 510 },
    Product { length: 28, orders: 220 },
  ]

  lengths = Values.weighted(products, product => product.length, product => product.orders)

  // Two box sizes, each for at least 100 orders.
  for class in lengths.divide(2, :maximum, Limits { min_weight: 100 }).classes {
    Console.print("a box of {class.representative} holds products {class.members}")
  }

  // What would each further size save?
  for choice in lengths.compare(4, :maximum) {
    if choice.gain is some(gain) {
      Console.print("size number {choice.division.classes.size} saves {gain}")
    }
  }
}
```
```text
a box of 15 holds products [1, 3]
a box of 60 holds products [4, 0, 2]
size number 2 saves 44400
size number 3 saves 12750
size number 4 saves 1020
```
For a longer example, build demo/main.stet with `stet build demo/main.stet -o tmp/demo`, and run tmp/demo.

## Calls
| Call | What it returns |
|-|-|
| `Values.of(items, key)` | The items' keys, ready to divide. Each item weighs 1. |
| `Values.weighted(items, key, weight)` | The same, with a weight of 0 or more for each item. |
| `values.divide(count, measure, limits)` | The cheapest `Division` into exactly `count` classes. |
| `values.compare(max_count, measure, limits)` | A `Choice` for each possible count up to `max_count`. It has the cheapest `division`, and its `gain` over one class fewer. The first has no gain, and a minimum size can make one negative. |

| Measure | A class's representative | An item costs its weight times |
|-|-|-|
| `:mean` | the weighted mean | its squared distance from the mean, as in Jenks's natural breaks |
| `:median` | the weighted median | its distance from the median |
| `:maximum` | the highest key | its distance up to that key |

- **Limits** are optional. Set any of `min_items`, `max_items`, `min_weight` and `max_weight`, and every class meets them.
- **A Division** has its `classes` in rising order, their total `cost`, and `breaks()`, the lowest key of each class after the first.
- **A Class** has its `low` and `high` keys, its `members` as positions in your list, and its `weight`, `representative` and `cost`.
- **A Fraction** holds each cost, representative and gain exactly. It prints as `7` or `7/2`, and has `to_fixed(places)`, `to_float()`, `to_int()`, `add`, `sub` and `compare`.
- **A Problem** is what a call fails with: `:negative_weight(position)` for the first weight below 0, `:too_heavy` if there's none and the weights' sum doesn't fit in an Int, `:no_classes` for a count below 1, `:too_few_keys(distinct)` or `:limits_unmet`. Any Int can be a key.

For n distinct keys and k classes, time grows as k n log n, with another factor of log n under `:median`, and memory as k n. A million distinct keys in ten classes take from 2 to 17 seconds, depending on the measure and the data, and about 500 MB. bench/main.stet measures the time. Two things cost more:
- `compare` lists every item in each Choice, so a million items in 100 choices take 800 MB, however few their keys. Every count for 3,000 weighted items takes 6 seconds.
- Under `:mean`, costs that tie or nearly tie are compared as big integers, which grow with each class if the weights vary. So with hundreds of classes, a key as far out as `Int.max_value()`, or a long repeating run of keys and weights, makes time grow as k² or k³. 5,000 weighted items in 400 classes then take up to 18 seconds and not 0.4.

## What's proved
These hold for every measure, any limits, and any keys and weights.
- **No other division into that many consecutive classes, within your limits, costs less.** Of those that cost the same, you get the one whose last class starts lowest, then the class before that, and so on.
- **A request is refused only if no division meets it,** and the Problem is the one that's listed above. A limit that you leave out rules nothing out, so with no limits you get any count from 1 to the number of distinct keys. `Values.weighted` fails just when a weight is negative or their sum is too large.
- **Every item is in exactly one class.** A class has all the items from its `low` to its `high`, and those are keys of its members. The ranges rise and don't overlap, so equal keys share a class. Its members are in order of key and then of position.
- **You get the number of classes that you asked for, each within your limits.** A class's weight is the sum of its members' weights.
- **Representatives, costs and totals are exactly those in the table of measures.** No whole number would represent a class at a lower cost, where under `:maximum` it can't be below the class's keys.
- **`compare` lists every possible count up to its maximum, once and in rising order.** The counts are consecutive, and each gain is the cost with one class fewer, less its own.
- **The same items in another order get the same breaks.**
- **`divide` and `compare` always end, and no index or arithmetic in this package goes out of range.**

The claims are at the top of each function in breaks.stet, with their terms in promises.stet. core/meaning.stet defines a cost and a division from the items alone, so read those three to check what's promised. That no point represents a class better is `representative_is_best`, in core/proofs/quadrangle.stet. The other lemmas are in proofs/ and core/proofs/.

### Where the proofs stop
- They take Stet's own libraries at their word, for sorting and big integers. They don't rule out a panic inside those, or running out of memory.
- What `Values.of` and `Values.weighted` record or refuse is proved for the item types and functions that this folder's programs use. All that follows from a `Values` is proved for any.
- `gcd` on big integers isn't proved, so each time that a fraction is reduced, the common factor is checked at run time, and a wrong one panics. The other four calls of `panic` are for a zero divisor or an oversized remainder, which no input should cause.
- `Fraction(a, b)` and `Fraction.from_big` check at run time that the denominator is positive, `to_fixed` that its places aren't negative, and `breaks()` that the division has a class.

## What's only tested
- A Fraction is in its lowest terms, so that `==` compares values. Its value, `add`, `sub`, `compare` and any number that `to_int` returns are proved, but not its text, `to_fixed`, `to_float` or that `to_int` finds every whole number.
- Each Problem has the right message.
- With no minimum size, a gain is never negative. With any limits, it's never larger than the one before.
- Time grows about in step with the number of classes, up to 512 of them, on scattered keys (test/growth.stet).

Memory, and the times above, are only measured.

The tests also check the proved rules, in case a definition is wrong. They compare whole answers with a model that tries every division of small inputs, and with the textbook algorithm on dozens of keys, under limits on both items and weight. They include exact ties, and the largest keys and weights.
