// Suggests a band for each order. Nothing here is trusted: the plan measures out the fabric itself.
import ./roll { Meters }

// Packing is hard in general, so the search for one order gives up after this many tries.
const max_tries = 20_000

// Orders are served first to last. An earlier one may be moved to another band to make room for a
// later one, but is never dropped for it. One that has no need, since it's released, is passed
// over.
pub fn suggest(lengths: [Meters], needs: [Meters?]) -> List<Size?> {
  var chosen: List<Size?> = List.filled(needs.size, none)
  var served = List<(Size, Meters)>(), spare: List<Meters> = lengths
  for order, wanted in needs {
    need = wanted else continue
    if bands_with_room(spare, need).first() is some(band) {
      chosen[order] = band
      spare[band] -= need
      served.push((order, need))
      continue
    }

    if need > spare.sum(left => left) { continue }
    largest_first = (copy served + [(order, need)]).sorted_by(other => -other.1)
    var search = Search { spare: lengths }
    if not search.places(largest_first.map(other => other.1)) { continue }
    for i, other in largest_first { chosen[other.0] = search.bands[i] }
    spare = search.spare
    served.push((order, need))
  }

  chosen
}

// The snuggest band comes first, which saves the long ones for large orders.
fn bands_with_room(spare: [Meters], need: Meters) -> List<Size> {
  bands: List<Size> = List.filled_by(spare.size, band => band)
  bands.filter(band => spare[band] >= need).sorted_by(band => spare[band])
}

data Search { spare: List<Meters>, bands: List<Size> = [], tries: Int = 0 }

// Finds a band for each of these needs, going back on a choice that leads nowhere.
fn Search.places(edit self, needs: [Meters]) -> Bool {
  need = needs.first() else return true
  for band in bands_with_room(@spare, need) {
    @tries += 1
    if @tries > max_tries { return false }
    @spare[band] -= need
    @bands.push(band)
    if @places(needs[1..]) { return true }
    @bands.pop()
    @spare[band] += need
  }

  false
}
