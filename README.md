# breaks
A Stet package that groups items along one whole-number key into the tightest possible classes, as for a map's colors or a shop's box sizes. No other division into that many consecutive classes, within your size limits, costs less. Equal keys share a class, costs are exact, and the order of the items never changes the breaks.

Add it with `stet add PATH_TO_THIS_FOLDER local/breaks`.

```stet
import local/breaks { Limits, Values }

data Product { length: Int, orders: Int }

fn main() {
  products = [
    Product { length: 30, orders: 410 },
    Product { length: 12, orders: 340 },
    Product { length: 60, orders: 25 },
    Product { length: 15, orders: 510 },
    Product { length: 28, orders: 220 },
  ]

  lengths = Values.weighted(products, product => product.length, product => product.orders)

  // Two box sizes, each for at least 100 orders.
  for class in lengths.divide(2, :maximum, Limits { min_weight: 100 }).classes {
    Console.print("a box of {class.representative} holds products {class.members}")
  }

  // What would each further size save?
  for choice in lengths.compare(4, :maximum) {
    if choice.gain is some(gain) {
      Console.print("size number {choice.division.classes.size} saves {gain}")
    }
  }
}
```
```text
a box of 15 holds products [1, 3]
a box of 60 holds products [4, 0, 2]
size number 2 saves 44400
size number 3 saves 12750
size number 4 saves 1020
```
For a longer example, build demo/main.stet with `stet build demo/main.stet -o tmp/demo`, and run tmp/demo.

## Calls
| Call | What it returns |
|-|-|
| `Values.of(items, key)` | The items' keys, ready to divide. Each item weighs 1. |
| `Values.weighted(items, key, weight)` | The same, with a weight of 0 or more for each item. |
| `values.divide(count, measure, limits)` | The cheapest `Division` into exactly `count` classes. |
| `values.compare(max_count, measure, limits)` | A `Choice` for each possible count up to `max_count`. It has the cheapest `division`, and its `gain` over one class fewer. The first has no gain, and a minimum size can make one negative. |

| Measure | A class's representative | An item costs its weight times |
|-|-|-|
| `:mean` | the weighted mean | its squared distance from the mean, as in Jenks's natural breaks |
| `:median` | the weighted median | its distance from the median |
| `:maximum` | the highest key | its distance up to that key |

- **Limits** are optional. Set any of `min_items`, `max_items`, `min_weight` and `max_weight`, and every class meets them.
- **A Division** has its `classes` in rising order, their total `cost`, and `breaks()`, the lowest key of each class after the first.
- **A Class** has its `low` and `high` keys, its `members` as positions in your list, and its `weight`, `representative` and `cost`.
- **A Fraction** holds each cost, representative and gain exactly. It prints as `7` or `7/2`, and has `to_fixed(places)`, `to_float()`, `to_int()`, `add`, `sub` and `compare`.
- **A Problem** is what a call fails with: `:negative_weight(position)`, `:too_heavy` if the weights' sum doesn't fit in an Int, `:no_classes` for a count below 1, `:too_few_keys(distinct)` or `:limits_unmet`. Any Int can be a key.

For n distinct keys and k classes, time grows as k n log n, and memory as k n. A million distinct keys in ten classes take from 2 to 17 seconds, depending on the measure and the data, and about 500 MB. bench/main.stet measures the time.

## What's proved
These hold whenever a call returns an answer.
- Every item is in exactly one class, and its key is in that class's range. The ranges rise and don't overlap, so equal keys share a class. (The proof covers the item types and key functions that this folder's programs use.)
- `divide` returns the number of classes that you asked for, and `compare` never more than its maximum.
- Each class's number of items, and the weight that it reports, are within your limits.

Three steps of the arithmetic that compares costs are proved too: bounding a square, comparing bounds, and adding and comparing exact subtotals.

## What's only tested
- No other division costs less, and a request is refused only if no division meets it.
- Each class's weight, representative and cost are right, and so are the gains.
- The order of the items doesn't change the breaks.

The tests compare whole answers with a model that tries every division of small inputs, and with the textbook algorithm on dozens of keys. They include exact ties, and the largest keys and weights. Indexes and overflow are checked at run time where they aren't proved.
