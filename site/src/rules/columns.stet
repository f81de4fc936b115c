// The bands and the pile, with the few small changes that the board makes all its others from.
// Other files can't write these fields, so only the functions here have to keep the two claims.
import ./band { Band }
import ./color { Tolerance }
import ./roll { Roll, all_match, fits }

pub type Columns {
  pub readonly tolerance: Tolerance,
  pub readonly bands: List<Band>,
  pub readonly pile: List<Roll>,
}
  // Every pair of rolls in a band is within tolerance.
  claim every band in @bands { all_match(@tolerance, band.rolls) }
  // No roll is in two places, or twice in one.
  claim every name: Text { count_named(@bands, @pile, name) <= 1 }

// Where a roll can be put.
pub type Place = pile | band(Size) | new_band

spec fn count_named(bands: [Band], pile: [Roll], name: Str) -> Int {
  bands.sum(band => band.rolls.count(roll => roll.name == name))
    + pile.count(roll => roll.name == name)
}

pub spec fn Columns.times_named(self, name: Str) -> Int { count_named(@bands, @pile, name) }

pub spec fn Columns.copies(self, roll: Roll) -> Int {
  @bands.sum(band => band.rolls.count_of(roll)) + @pile.count_of(roll)
}

// No roll has been lost, gained or altered.
pub spec fn Columns.has_same_rolls(self, before: Columns) -> Bool {
  every roll: Roll { @copies(roll) == before.copies(roll) }
}

// The bands run from light to dark, and none is empty.
pub spec fn Columns.is_tidy(self) -> Bool {
  (every i in 1..@bands.size { @bands[i - 1].lightness() >= @bands[i].lightness() })
    and every band in @bands { not band.rolls.is_empty() }
}

pub fn Columns.empty(tolerance: Tolerance) -> Columns { Columns { tolerance, bands: [], pile: [] } }

pub fn Columns.has(self, place: Place) -> Bool {
  if place is :band(index) { index < @bands.size } else { true }
}

pub fn Columns.rolls_at(self, place: Place) -> [Roll] {
  match place {
    :pile => @pile
    :band(index) => @bands[index].rolls
    :new_band => []
  }
}

// Where the roll with this name is, and how many rolls come before it there.
pub fn Columns.locate(self, name: Str) -> (Place, Size)? {
  claim (result is none) == (@times_named(name) == 0)
  claim if result is some((place, position)) {
    @has(place) and position < @rolls_at(place).size and @rolls_at(place)[position].name == name
  }

  for index, band in @bands {
    if band.rolls.find_where(roll => roll.name == name) is some(position) {
      return (Place.band(index), position)
    }
  }

  (Place.pile, try @pile.find_where(roll => roll.name == name))
}

// This may leave a band empty, so that the others keep their indexes until `tidy`.
pub fn Columns.take_out(edit self, place: Place, position: Size) -> ignorable Roll {
  proved require @has(place) and position < @rolls_at(place).size
  claim result == (old self).rolls_at(place)[position] and @times_named(result.name) == 0
  claim every roll: Roll {
    @copies(roll) == (old self).copies(roll) - Int(roll == result)
  }

  claim @tolerance == old @tolerance and @bands.size == old @bands.size
  claim every index, band in @bands {
    every roll in band.rolls { (old @bands)[index].rolls.has(roll) }
  }

  if place is :band(index) { @bands[index].rolls.remove(position) } else { @pile.remove(position) }
}

pub fn Columns.put_in(edit self, roll: Roll, place: Place, position: Size) {
  proved require @has(place) and @times_named(roll.name) == 0
  proved require place == :pile or fits(@tolerance, roll, @rolls_at(place))
  claim every other: Roll {
    @copies(other) == (old self).copies(other) + Int(other == roll)
  }

  claim @tolerance == old @tolerance

  match place {
    :pile => @pile.insert(min(position, @pile.size), roll)
    :band(index) => @bands[index].rolls.insert(min(position, @bands[index].rolls.size), roll)
    :new_band => @bands.push(Band { rolls: [roll] })
  }
}

pub fn Columns.tidy(edit self) {
  claim @is_tidy() and @has_same_rolls(old self) and @tolerance == old @tolerance
  claim every name: Text { @times_named(name) == (old self).times_named(name) }

  @bands.retain(band => not band.rolls.is_empty())
  @bands.sort_by(band => -band.lightness())
}
