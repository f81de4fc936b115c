import ./color { Lab }
import ./helpers { Dyeing, dyed }

test "the order follows the whole color, and not just lightness" {
  rolls = [
    Roll { name: "a", length: 1, color: Lab { l: 50.03, a: 0.3, b: 0 } },
    Roll { name: "b", length: 1, color: Lab { l: 50.02, a: 0.9, b: 0 } },
    Roll { name: "c", length: 1, color: Lab { l: 50.01, a: 0, b: 0 } },
    Roll { name: "d", length: 1, color: Lab { l: 50, a: 0.6, b: 0 } },
  ]
  distances = Distances(:cie76, rolls)
  expect distances.names(smoothest(distances, distances.indexes())) == ["b", "d", "a", "c"]
}

test "an order has each roll once, and is no rougher than light to dark" (recipes: List<Dyeing>) {
  distances = Distances(:cmc, dyed(recipes))
  order = smoothest(distances, distances.indexes())
  expect order.sorted() == distances.indexes()
  expect roughness(distances, order) <= roughness(distances, distances.indexes())
}

test "smoothing changes an order only for a smoother one" (recipes: List<Dyeing>) {
  distances = Distances(:cmc, dyed(recipes))
  dark_first = smoothest(distances, distances.indexes()).reversed()
  names = smoothed(:cmc, dark_first.map(i => distances.rolls[i]))
  expect names == distances.names(dark_first)
}
