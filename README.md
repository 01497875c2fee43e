# breaks
This Stet package groups items into the tightest possible classes along one whole-number key. A mapmaker can use it to choose which districts share a color, and a shop to choose a few box sizes.

You give it your items, a number of classes and a way to measure how loose a class is, which is called its cost. It returns the division into consecutive classes that costs least, within any limits that you set. Equal keys share a class, costs are exact, and the order of the items never changes the breaks between the classes.

## A first example
These commands make a program and add the package to it.

```sh
stet new shop tool empty
cd shop
stet add PATH_TO_THIS_FOLDER local/breaks
```
Replace src/main.stet with this code, and `stet run` prints the lines below it.

```stet
import local/breaks { Limits, Values }

data Product { length: Int, orders: Int }

fn main() {
  products = [
    Product { length: 30, orders: 410 },
    Product { length: 12, orders: 340 },
    Product { length: 60, orders: 25 },
    Product { length: 15, orders: 510 },
    Product { length: 28, orders: 220 },
  ]

  lengths = Values.weighted(products, product => product.length, product => product.orders)

  // Two box sizes, each for at least 100 orders.
  for class in lengths.divide(2, :maximum, Limits { min_weight: 100 }).classes {
    Console.print("a box of {class.representative} holds products {class.members}")
  }

  // What would each further size save?
  for choice in lengths.compare(4, :maximum) {
    if choice.gain is some(gain) {
      Console.print("size number {choice.division.classes.size} saves {gain}")
    }
  }
}
```
```text
a box of 15 holds products [1, 3]
a box of 60 holds products [4, 0, 2]
size number 2 saves 44400
size number 3 saves 12750
size number 4 saves 1020
```
For a longer example, run `stet run demo/main.stet` in this package's folder.

## Calls
First make `Values` from your items, with a function that gives each one's key, which can be any Int. You can then divide those values as often as you like.

| Call | What it returns |
|-|-|
| `Values.of(items, key)` | The items' keys, ready to divide. Each item weighs 1. |
| `Values.weighted(items, key, weight)` | The same, with a weight of 0 or more for each item. |
| `values.divide(count, measure, limits, placement)` | The cheapest `Division` into exactly `count` classes. |
| `values.compare(max_count, measure, limits, placement)` | A `Choice` for each possible count up to `max_count`. It has the cheapest `division`, and its `gain` over one class fewer. The first has no gain, and a minimum size can make one negative. |
| `division.class_for(key)` | The position of the class for an item with that key, or `none` if no box fits it. |

The `measure` says which value represents a class, and what the class costs.

| Measure | A class's representative | An item costs its weight times |
|-|-|-|
| `:mean` | the weighted mean | its squared distance from the mean, as in Jenks's natural breaks |
| `:median` | the weighted median | its distance from the median |
| `:maximum` | the highest key | its distance up to that key |

You can leave out the last two arguments of `divide` and `compare`. In `Limits`, set any of `min_items`, `max_items`, `min_weight` and `max_weight`, and every class meets them. A `Placement` says where breaks may fall, as "A legend" shows below.

An item of weight 0 costs nothing, but counts toward its class's maximum. Between two classes it joins the higher, where the limits and the placement allow. Give it a small weight to make it follow the data, and go where it costs least.

The answers are made of three types:
- **A Division** has its `classes` in rising order, and their total `cost`. Its `breaks()` are the values at which each class after the first starts. With no placement, each is that class's lowest key.
- **A Class** has its `low` and `high` keys, its `members` as positions in your list, and its `weight`, `representative` and `cost`.
- **A Fraction** holds each cost, representative and gain exactly. It prints as `7` or `7/2`, and has `to_fixed(places)`, `to_float()`, `to_int()`, `add`, `sub` and `compare`.

## A legend
For a map's legend, say where breaks may fall. You get the cheapest division that has such breaks, which rounding them afterwards often doesn't give.

```stet
import local/breaks { Placement, Values }

fn main() {
  changes = Values.of([-12, -9, -2, 1, 3, 14, 18], change => change)

  // Four colors, with round breaks and one of them at zero.
  map = changes.divide(4, :median, placement: Placement { permitted: :step(5), pins: [0] })
  legend = map.breaks()
  Console.print("below {legend[0]}: items {map.classes[0].members}")
  for i, from in legend {
    Console.print("from {from}: items {map.classes[i + 1].members}")
  }

  // Pin every break to see what your own legend costs.
  own = changes.divide(4, :median, placement: Placement { pins: [-10, 0, 10] })
  Console.print("that costs {map.cost}, and breaks at {own.breaks()} cost {own.cost}")
}
```
```text
below -5: items [0, 1]
from -5: items [2]
from 0: items [3, 4]
from 10: items [5, 6]
that costs 9, and breaks at [-10, 0, 10] cost 13
```
A break at b puts the keys below b in lower classes, and the rest in higher ones. It needn't be a key, and every class still has an item. A `Placement` has two fields, both optional:
- `permitted` is `:step(n)` for the multiples of n, including zero and negative ones, or `:list(values)` for just those values, so an empty list permits none. The default is `:anywhere`.
- `pins` all have to be breaks, and are permitted even if they're off the step or the list. Order and repeats don't matter in pins or in a list.

Any Int can be a pin or a listed value, and any positive one can be a step.

The break that's reported between two classes is above the lower one's highest key, and at most the higher one's lowest. It's the pin there, if there is one. Else, with a step or a list, it's the permitted value there that's nearest halfway between those keys, the higher on a tie. Else it's the higher class's lowest key.

## The class for a new key
Ask a division where a new product, or a district that reports late, belongs. Don't choose a box by the breaks: here the first is at 28, but a length of 16 doesn't fit the box below it.

```stet
import local/breaks { Values }

fn main() {
  // Each pair is a product's length and its orders.
  products = [(12, 340), (15, 510), (28, 220), (30, 410), (60, 25)]
  boxes = Values.weighted(products, product => product.0, product => product.1).divide(3, :maximum)

  for length in [9, 16, 61] {
    if boxes.class_for(length) is some(at) {
      Console.print("length {length} goes in the box of {boxes.classes[at].representative}")
    } else {
      Console.print("length {length} fits no box")
    }
  }
}
```
```text
length 9 goes in the box of 15
length 16 goes in the box of 30
length 61 fits no box
```
`class_for` takes any Int, and returns a position in `classes`, counting from 0. A key from a class's lowest key to its highest always gets that class, so a new item goes with any that has the same key.

| The division was made by | Any other key gets |
|-|-|
| `:maximum` | the class with the lowest representative at or above it, wherever the breaks are, or `none` if it's above them all |
| `:mean` or `:median`, with a step, a list or a pin | the class that the legend shows, whose position is the number of breaks at or below the key |
| `:mean` or `:median`, with none of those | the class whose representative is nearest, compared exactly, and the higher on a tie |

By the mean or the median, every key has a class. Asking adds no item, so a class that's at its size limit can be the answer.

A Division records which of those three rules it follows in its field `lookup`, as `:smallest_fit`, `:legend` or `:nearest`, and `==` compares that too. To see whether two divisions group the items alike, compare their `classes`.

## When a call fails
A call fails with a `Problem`, which prints as a plain message. `Values.weighted` gives `:negative_weight(position)` for the first weight below 0, or `:too_heavy` if there's none and the weights' sum doesn't fit in an Int.

`divide` and `compare` give the first of these refusals that applies:
1. `:bad_step`, for a step below 1.
2. `:no_classes` for a count below 1, or `:too_few_keys(distinct)`.
3. `:empty_class(pin)`, for the lowest pin that has no key below it, or none at or above it and below any next pin.
4. `:count_ruled_out(fewest, most)`, if the pins and permitted values rule out the count, whatever the limits. Those are the fewest and the most classes that they allow. `compare` gives this only if its maximum is below the fewest.
5. `:limits_unmet`, if every division has a class that's too small or too large.

## Saving a division
A Division has no saved format, because a Fraction has none, so `json.encode` of one doesn't compile. Copy its fields into a record of your own, and save each Fraction's `numerator` and `denominator` as decimal text, since they may not fit in an Int.

```stet
import big { Integer }
import json { Json }
import local/breaks { Fraction, Values }

data SavedFraction { numerator: Text, denominator: Text }

SavedFraction is Json

fn saved(fraction: Fraction) -> SavedFraction {
  SavedFraction { numerator: "{fraction.numerator}", denominator: "{fraction.denominator}" }
}

// The total of many classes can have more digits than `parse_decimal` reads by default.
fn parsed(text: Str) -> Integer? { Integer.parse_decimal(text, max_digits: text.size) }

fn rebuilt(fraction: SavedFraction) -> Fraction? {
  (numerator, denominator) = (try parsed(fraction.numerator), try parsed(fraction.denominator))
  if denominator.sign() == 1 { Fraction.from_big(numerator, denominator) } else { none }
}

fn main() {
  division = Values.of([4, 7, 20], key => key).divide(1, :mean)
  text = json.encode(saved(division.cost))
  Console.print(text)
  if rebuilt(json.decode<SavedFraction>(text)) is some(cost) { Console.print("it cost {cost}") }
}
```
```text
{"numerator":"434","denominator":"3"}
it cost 434/3
```
Do that for the division's `cost`, and for each class's `representative` and `cost`. To rebuild the division, give each Class all six of its fields, and the Division all four as they were: `classes`, `cost`, `moved_breaks` and `lookup`. It then equals the original, and answers as it does. Code that leaves a field out doesn't compile.

## What's proved
These hold for every measure, any limits and placement, and any keys and weights.
- **No other division into that many consecutive classes, within your limits, pins and permitted values, costs less.** Of those that cost the same, you get the one whose last class starts lowest, then the class before that, and so on.
- **A request is refused only if no division meets it, or its step is below 1.** The Problem is the first that applies of those listed above, with the right pin, or the right fewest and most. With no limits or placement, you can have any count from 1 to the number of distinct keys.
- **Every pin is a break, every break is permitted, and each item lies on the side of each break that its class does.** Each break is the value that "A legend" says is reported.
- **Every item is in exactly one class.** A class has all the items from its `low` to its `high`, and those are keys of its members. The ranges rise and don't overlap, so equal keys share a class. Its members are in order of key and then of position.
- **You get the number of classes that you asked for, each within your limits.** A class's weight is the sum of its members' weights.
- **Representatives, costs and totals are exactly those in the table of measures.** No whole number would represent a class at a lower cost. Under `:maximum`, that's among the boxes that fit the whole class.
- **`compare` lists every possible count up to its maximum, once and in rising order.** The counts are consecutive, and each gain is the cost with one class fewer, less its own.
- **The same items in another order get the same breaks.**
- **A key within a class's range gets that class from `class_for`,** in any division from `divide` or `compare`.
- **Any other key gets the class that the table says.** So by the maximum a box is never too small, and there's no class only if no box fits. By the mean or the median there's always one.
- **A higher key never gets a lower class** from such a division.
- **`divide`, `compare` and `class_for` always end, and no index or arithmetic in this package goes out of range.**

The claims are at the top of each function in breaks.stet, with their terms in promises.stet, which also has the claims on `class_for` and on the items' order. core/meaning.stet defines a cost, a division and a legend from the items alone, so read those three to check what's promised. That no point represents a class better is `representative_is_best`, in core/proofs/quadrangle.stet. The other lemmas are in the folders named proofs/.

### Where the proofs stop
- They take Stet's own libraries at their word, for sorting and big integers. They don't rule out a panic inside those, or running out of memory.
- They don't cover reading your own type of item. `Values.of` and `Values.weighted` should record each key and weight, and refuse only a negative weight or too large a sum. That's proved only for the kinds of item that this package's own code uses, such as Ints. The rules above hold for whatever keys and weights were recorded.
- They don't cover a Division that you build or change yourself. `class_for` trusts its fields, and gives no warning if they're wrong.
- `gcd` on big integers isn't proved, so each time that a fraction is reduced, the common factor is checked at run time, and a wrong one panics. Four other calls of `panic` are for a zero divisor or an oversized remainder, which no input should cause. The one in `moved_breaks_between` is proved never to be reached.
- `Fraction(a, b)` and `Fraction.from_big` check at run time that the denominator is positive, `to_fixed` that its places aren't negative, and `breaks()` and `class_for` that the division has a class.

## What's only tested
- A Fraction is in its lowest terms, so that `==` compares values. Its value, `add`, `sub` and `compare` are proved.
- A Fraction prints correctly, `to_fixed` and `to_float` round it correctly, and `to_int` finds every whole number that fits in an Int. Any number that `to_int` does return is proved right.
- Each Problem has the right message.
- A Division or a Class can't be rebuilt with a field left out (test/rebuild.sh).
- With no minimum size, a gain is never negative. With any limits or placement, it's never larger than the one before.
- Time grows about in step with the number of classes, up to 512 of them, on 1,500 scattered keys (test/time_many_classes.stet).
- Under `:mean`, weights of 0, far-out keys and runs of evenly spaced keys with equal weights take at most three times as long as plain items, on up to 200,000 items (test/time_awkward_items.stet) and on drawn mixtures of them (test/time_mixed_weights.stet).
- A million keys under a step, a long list or 100,000 pins take at most a few times as long as five classes with no placement, under `:maximum` (test/time_legend.stet).
- A million questions to ten classes of a million items take under two seconds by each rule, whether their keys are within the ranges or between them, in an unoptimized build, which is at least three times as slow (test/time_lookup.stet).
- Order and repeats don't matter in pins or in a list, and pinning a division's breaks gives that division back, except that a `:nearest` lookup becomes `:legend`.
- Where an item of weight 0, or of a small weight, goes.

The figures under "Time and memory" are only measured.

The tests also check the proved rules, in case a definition is wrong. They compare whole answers with a model that tries every division of small inputs, and with the textbook algorithm on dozens of keys, under limits on both items and weight, and under steps, lists and pins. They include exact ties, and the largest keys and weights.

## Time and memory
For n distinct keys and k classes, time grows as k n log n, with another factor of log n under `:median`, and memory grows as k n. The times here are from native builds, except under "In a web page". To measure your own machine, run `stet build bench/main.stet -o tmp/bench`, and then `tmp/bench 1000000 10`.

A million distinct keys in ten classes take from 2 to 10 seconds, depending on the measure and the data, and up to about 500 MB. Weights of 0, far-out keys and runs of evenly spaced keys with equal weights take about as long as any others. With a step, pins or a list of 100,000 values they take about as long, or less, however many multiples lie between the keys.

`class_for` takes time in log k, however many items there are. A million questions to ten classes take about 0.1 seconds by the nearest representative, and 0.004 by the other rules.

### What costs more
- `compare` lists every item in each Choice, so a million items in 100 choices take 800 MB, however few their keys. Comparing every count for 3,000 items takes 1.7 GB. By the mean, that takes 7 seconds with weights of up to a thousand, and 17 with weights of up to a billion.
- Limits that can't be met may be refused as slowly as a division is found, since it's the search that finds out. Asking a million items for 101 classes of at least 10,000 each, by the mean, takes 24 seconds and 1.1 GB to give `:limits_unmet`.
- Under `:mean`, adding up many classes takes long integers. So 100,000 pins among a million items take 15 seconds with weights of up to a billion, and 0.6 with weights of up to a thousand.
- Under `:mean`, a long run whose weights or gaps repeat a pattern has many exact ties, which are settled by big integers. Those grow with each class of varied weights below the run, so with hundreds of classes, time then grows as k² or k³. That includes equal weights on unevenly spaced keys. In this table, i counts from 0, and varied weights go up to a billion.

| Keys | Weights | A million in 10 classes | 8,000 in 400 | 20,000 in 1,000 |
|-|-|-|-|-|
| i | varied, or with the upper half all equal | 3 s | 0.7 s | 5 s |
| 2i or 2i + 1, at random | varied, with the upper half all equal | 3 s | 1.1 s | 14 s |
| i | 1, 2, 3, 1, 2, 3 and so on | 6 s | 2.7 s | 29 s |
| 10i / 3, rounded down | varied, with the upper half all equal | 5 s | 8 s | 180 s |
| i | varied, with three weights in turn for the upper half | 3 s | 12 s | 250 s |

### In a web page
Choose Wasm for a web page, since the search relies on wide integers, which are slow in JavaScript. Write an `export fn` that calls this package, and build it with `stet build FILE --lib wasm -o DIR`. These times are for 100,000 random keys below a billion, with weights of up to a thousand, in ten classes by the mean.

| Build | Time |
|-|-|
| Native | 0.3 s |
| Wasm (`--lib wasm`), in Node 22 | 1 s |
| JavaScript (`--lib js`), in Node 22 | 31 s |

## Finding your way in the code
- breaks.stet has the types and the calls, and fraction.stet has Fraction.
- parts/ sorts the items, checks a request, assembles each Division and finds the class for a key.
- core/ has the search. Start at core/search.stet, and see core/comparing.stet for how it compares costs.
- Each module's tests are beside it, and tests/ has those that use the package as a caller does. `stet test` runs both. With `--scripts` it also runs the scripts in test/, which try large inputs and check the time that they take.
