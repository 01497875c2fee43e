// A mapmaker colors districts by income, and a shop chooses its box sizes.

import breaks { Limits, Values }

data District { name: Text, income: Int, people: Int }

const districts: List<District> = [
  District { name: "Abbey", income: 41_200, people: 5200 },
  District { name: "Brook", income: 23_900, people: 8100 },
  District { name: "Castle", income: 118_000, people: 2400 },
  District { name: "Docks", income: 21_500, people: 9400 },
  District { name: "Elms", income: 67_300, people: 3900 },
  District { name: "Forge", income: 26_100, people: 7700 },
  District { name: "Green", income: 44_800, people: 6100 },
  District { name: "Heath", income: 71_000, people: 2800 },
  District { name: "Isle", income: 39_400, people: 4500 },
]

data Product { length: Int, orders: Int }

const products: List<Product> = [
  Product { length: 12, orders: 340 },
  Product { length: 15, orders: 510 },
  Product { length: 18, orders: 60 },
  Product { length: 28, orders: 220 },
  Product { length: 30, orders: 410 },
  Product { length: 44, orders: 35 },
  Product { length: 58, orders: 90 },
  Product { length: 60, orders: 25 },
]

fn color_map() {
  incomes = Values.weighted(districts, district => district.income, district => district.people)

  Console.print("Three colors, with at least two districts in each:")
  for class in incomes.divide(3, :mean, Limits { min_items: 2 }).classes {
    names = class.members.map(position => districts[position].name).join(", ")
    mean = class.representative.to_fixed(0)
    Console.print("  {class.low} to {class.high}, mean {mean}: {names}")
  }
}

fn choose_boxes() {
  lengths = Values.weighted(products, product => product.length, product => product.orders)

  Console.print("Box sizes, and the empty length that they ship:")
  for choice in lengths.compare(5, :maximum) {
    sizes = choice.division.classes.map(class => class.high)
    saving = if choice.gain is some(gain) { ", which saves {gain}" } else { "" }
    Console.print("  {sizes}: {choice.division.cost} cm{saving}")
  }
}

fn main() {
  color_map()
  choose_boxes()
}
