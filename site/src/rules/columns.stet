// The bands and the pile, with the few small changes that the board makes all its others from.
// Other files can't write these fields, so only the functions here have to keep the claims.
import ./band { Band, Letter, keep_different_letters }
import ./color { Tolerance }
import ./cutting { what_is_left }
import ./piece { Piece }
import ./roll {
  Roll, all_match, are_renamed, fits, is_named, latest, measured_again, mismatch, renamed,
  stay_and_leave,
}

pub type Columns {
  pub readonly tolerance: Tolerance,
  pub readonly bands: List<Band>,
  pub readonly pile: List<Roll>,
}
  // Every pair of rolls in a band is within tolerance.
  claim every band in @bands { all_match(@tolerance, band.rolls) }
  // No roll is in two places, or twice in one.
  claim every name: Text { count_named(@bands, @pile, name) <= 1 }
  // No two accepted bands have one letter.
  claim keep_different_letters(@bands)

// Where a roll can be put.
pub type Place = pile | band(Size) | new_band

pub spec fn count_named(bands: [Band], pile: [Roll], name: Str) -> Int {
  bands.sum(band => band.rolls.count(roll => roll.name == name))
    + pile.count(roll => roll.name == name)
}

pub spec fn count_copies(bands: [Band], pile: [Roll], roll: Roll) -> Int {
  bands.sum(band => band.rolls.count_of(roll)) + pile.count_of(roll)
}

// Every roll in one list, band by band and then the pile.
pub spec fn end_to_end(bands: [Band], pile: [Roll]) -> [Roll] {
  bands.flat_map(band => band.rolls) + pile
}

pub proof fn end_to_end_counts(bands: [Band], pile: [Roll]) {
  claim every roll: Roll {
    end_to_end(bands, pile).count_of(roll) == count_copies(bands, pile, roll)
  }

  claim every name: Text {
    end_to_end(bands, pile).count(roll => roll.name == name) == count_named(bands, pile, name)
  }

  if not bands.is_empty() {
    end_to_end_counts(bands[1..], pile)
    prove end_to_end(bands, pile) == bands[0].rolls + end_to_end(bands[1..], pile)
  }
}

pub spec fn Columns.times_named(self, name: Str) -> Int { count_named(@bands, @pile, name) }

pub spec fn Columns.copies(self, roll: Roll) -> Int { count_copies(@bands, @pile, roll) }

pub proof fn Columns.name_has_one_place(self, i: Size, m: Size, j: Size, n: Size) {
  require i < @bands.size and m < @bands[i].rolls.size
  require j < @bands.size and n < @bands[j].rolls.size
  claim (i == j and m == n) or @bands[i].rolls[m].name != @bands[j].rolls[n].name

  name = @bands[i].rolls[m].name
  prove @times_named(name) <= 1
}

// No roll has been lost, gained or altered.
pub spec fn Columns.has_same_rolls(self, before: Columns) -> Bool {
  every roll: Roll { @copies(roll) == before.copies(roll) }
}

pub spec fn Columns.is_tidy(self) -> Bool { is_tidy(@bands) }

// The bands run from light to dark, and none is empty.
pub spec fn is_tidy(bands: [Band]) -> Bool {
  (every i in 1..bands.size { bands[i - 1].lightness() >= bands[i].lightness() })
    and every band in bands { not band.rolls.is_empty() }
}

pub spec fn others(rolls: [Roll], name: Str) -> [Roll] { rolls.filter(roll => roll.name != name) }

// The roll comes after `position` of these, or last if there aren't that many.
pub spec fn inserted(rolls: [Roll], roll: Roll, position: Size) -> [Roll] {
  at = min(position, rolls.size)
  rolls[..at] + [roll] + rolls[at..]
}

pub fn Columns.empty(tolerance: Tolerance) -> Columns { Columns { tolerance, bands: [], pile: [] } }

pub fn Columns.has(self, place: Place) -> Bool {
  if place is :band(index) { index < @bands.size } else { true }
}

pub fn Columns.rolls_at(self, place: Place) -> [Roll] {
  require @has(place)

  match place {
    :pile => @pile
    :band(index) => @bands[index].rolls
    :new_band => []
  }
}

// Where the roll with this name is, and how many rolls come before it there.
pub fn Columns.locate(self, name: Str) -> (Place, Size)? {
  claim (result is none) == (@times_named(name) == 0)
  claim if result is some((place, position)) {
    @has(place) and position < @rolls_at(place).size and @rolls_at(place)[position].name == name
  }

  for index, band in @bands {
    if band.rolls.find_where(roll => roll.name == name) is some(position) {
      return (Place.band(index), position)
    }
  }

  (Place.pile, try @pile.find_where(roll => roll.name == name))
}

// This may leave a band empty, so that the others keep their indexes until `tidy`.
pub fn Columns.take_out(edit self, place: Place, position: Size) -> ignorable Roll {
  proved require @has(place) and position < @rolls_at(place).size
  claim result == (old self).rolls_at(place)[position] and @times_named(result.name) == 0
  claim every roll: Roll {
    @copies(roll) == (old self).copies(roll) - Int(roll == result)
  }

  claim @tolerance == old @tolerance and @bands.size == old @bands.size
  claim @pile == others(old @pile, result.name)
  claim every index, band in old @bands {
    @bands[index].rolls == others(band.rolls, result.name)
      and @bands[index].kept_letter == band.kept_letter
  }

  // No other roll has its name, so taking it out leaves just the `others`.
  spec name = @rolls_at(place)[position].name
  prove @times_named(name) == 1
  prove every index, band in @bands {
    band.rolls.count(roll => roll.name == name) == Int(place == Place.band(index))
  }

  prove every index, band in @bands {
    place == Place.band(index) or others(band.rolls, name) == band.rolls
  }

  prove if place is :band(index) {
    rolls = @bands[index].rolls
    rolls[..position].count(roll => roll.name == name) == 0
      and rolls[position + 1..].count(roll => roll.name == name) == 0
      and others(rolls, name) == rolls[..position] + rolls[position + 1..]
  }

  if place is :band(index) { @bands[index].rolls.remove(position) } else { @pile.remove(position) }
}

pub fn Columns.put_in(edit self, roll: Roll, place: Place, position: Size) {
  proved require @has(place) and @times_named(roll.name) == 0
  proved require place == :pile or fits(@tolerance, roll, @rolls_at(place))
  claim every other: Roll {
    @copies(other) == (old self).copies(other) + Int(other == roll)
  }

  claim @tolerance == old @tolerance
  claim @pile == if place == :pile { inserted(old @pile, roll, position) } else { old @pile }
  claim @bands.size == old @bands.size + Int(place == :new_band)
  claim if place == :new_band { @bands[old @bands.size] == Band { rolls: [roll] } }
  claim every index, band in old @bands {
    @bands[index].kept_letter == band.kept_letter
      and @bands[index].rolls
        == if place == Place.band(index) {
          inserted(band.rolls, roll, position)
        } else {
          band.rolls
        }
  }

  match place {
    :pile => @pile.insert(min(position, @pile.size), roll)
    :band(index) => @bands[index].rolls.insert(min(position, @bands[index].rolls.size), roll)
    :new_band => @bands.push(Band { rolls: [roll] })
  }
}

// Gives every roll its latest measurement at once, so that none is judged by a reading that has
// been replaced. Those that no longer match their bands go to the pile.
pub fn Columns.measure_again(edit self, rolls: [Roll]) {
  claim @tolerance == old @tolerance and @bands.size == old @bands.size
  claim every roll: Roll {
    (old self).copies(roll) == 0 or @copies(latest(roll, rolls)) >= 1
  }

  claim every roll: Roll {
    is_named(rolls, roll.name) or @copies(roll) == (old self).copies(roll)
  }

  claim every index, band in old @bands {
    measured = band.rolls.map(roll => latest(roll, rolls))
    not all_match(@tolerance, measured) or @bands[index] == Band { ..band, rolls: measured }
  }

  // Whichever rolls leave a band, it keeps its letter and gains none.
  claim every index, band in old @bands { @bands[index].is_remnant_of(band) }

  var bands = List<Band>(), pile = measured_again(@pile, rolls)
  for at, band in @bands {
    invariant every name: Text {
      count_named(bands, pile, name) == count_named(@bands[..at], @pile, name)
    }

    invariant every roll: Roll {
      count_copies(@bands[..at], @pile, roll) == 0
        or count_copies(bands, pile, latest(roll, rolls)) >= 1
    }

    invariant every roll: Roll {
      is_named(rolls, roll.name)
        or count_copies(bands, pile, roll) == count_copies(@bands[..at], @pile, roll)
    }

    // No letter comes to be kept twice.
    invariant every letter: Letter {
      bands.count(band => band.kept_letter == letter)
        == @bands[..at].count(band => band.kept_letter == letter)
    }

    invariant bands.size == at and every index, kept in bands { kept.is_remnant_of(@bands[index]) }

    (staying, leaving) = stay_and_leave(@tolerance, band.rolls, measured_again(band.rolls, rolls))
    bands.push(Band { ..band, rolls: staying })
    pile.extend(leaving)
  }

  @bands = bands
  @pile = pile
}

pub fn Columns.rename(edit self, name: Str, new_name: Str) {
  proved require @times_named(new_name) == 0
  claim @is_renamed(old self, name, new_name)
  claim every roll: Roll {
    (old self).copies(Roll { ..roll, name }) == 0 or @copies(Roll { ..roll, name: new_name }) >= 1
  }

  var bands = List<Band>()
  for at, band in @bands {
    invariant bands.size == at and every index, done in bands {
      done.kept_letter == @bands[index].kept_letter
        and are_renamed(done.rolls, @bands[index].rolls, name, new_name)
    }

    invariant every roll: Roll {
      count_copies(@bands[..at], [], Roll { ..roll, name }) == 0
        or count_copies(bands, [], Roll { ..roll, name: new_name }) >= 1
    }

    invariant every other: Text {
      count_named(bands, [], other)
        == (if other == name { 0 } else { count_named(@bands[..at], [], other) })
          + (if other == new_name { count_named(@bands[..at], [], name) } else { 0 })
    }

    invariant every letter: Letter {
      bands.count(band => band.kept_letter == letter)
        == @bands[..at].count(band => band.kept_letter == letter)
    }

    bands.push(Band { ..band, rolls: renamed(band.rolls, name, new_name) })
  }

  @bands = bands
  @pile = renamed(@pile, name, new_name)
}

// Only that name has changed. Every roll is in its place, and every band has kept its letter.
pub spec fn Columns.is_renamed(self, before: Columns, name: Str, new_name: Str) -> Bool {
  @tolerance == before.tolerance
    and are_renamed(@pile, before.pile, name, new_name)
    and @bands.size == before.bands.size
    and every index, was in before.bands {
      @bands[index].kept_letter == was.kept_letter
        and are_renamed(@bands[index].rolls, was.rolls, name, new_name)
    }
}

// Makes a band of the rolls in the pile that have these names, in this order. A name is passed over
// if its roll isn't there, or doesn't match those before it.
pub fn Columns.gather(edit self, names: [Text]) {
  claim @has_same_rolls(old self) and @tolerance == old @tolerance
  claim @bands.size == old @bands.size + 1 and @bands[..old @bands.size] == old @bands
  claim every band in old @bands { @bands.has(band) }
  claim not @bands[old @bands.size].is_accepted()

  // If they head the pile and match, as when a saved board is loaded, none is passed over.
  spec is_ready = is_headed_by_band(old @pile, names, old @tolerance)
  claim if is_ready {
    @bands[old @bands.size].rolls == (old @pile)[..names.size]
      and @pile == (old @pile)[names.size..]
  }

  var rolls = List<Roll>()
  for at, name in names {
    invariant if is_ready { rolls == (old @pile)[..at] and @pile == (old @pile)[at..] }
    invariant all_match(@tolerance, rolls)
    invariant every roll: Roll {
      @pile.count_of(roll) + rolls.count_of(roll) == (old @pile).count_of(roll)
    }

    invariant every other: Text {
      count_named([], @pile, other) + count_named([], rolls, other)
        == count_named([], old @pile, other)
    }

    position = @pile.find_where(roll => roll.name == name) else continue
    if mismatch(@tolerance, @pile[position], rolls) is none { rolls.push(@pile.remove(position)) }
  }

  @bands.push(Band { rolls })
}

pub spec fn is_headed_by_band(pile: [Roll], names: [Text], tolerance: Tolerance) -> Bool {
  names.size <= pile.size
    and (every i, name in names { pile[i].name == name })
    and all_match(tolerance, pile[..names.size])
}

// Empties every band that hasn't been accepted into the pile, and takes on a new tolerance.
pub fn Columns.loosen(edit self, tolerance: Tolerance) {
  proved require every band in @bands { not band.is_accepted() or all_match(tolerance, band.rolls) }
  claim @has_same_rolls(old self) and @tolerance == tolerance
  claim @bands == (old @bands).filter(band => band.is_accepted())

  var accepted = List<Band>()
  for at, band in @bands {
    invariant every roll: Roll {
      count_copies(accepted, @pile, roll) == count_copies(@bands[..at], old @pile, roll)
    }

    invariant every name: Text {
      count_named(accepted, @pile, name) == count_named(@bands[..at], old @pile, name)
    }

    if band.is_accepted() { accepted.push(band) } else { @pile.extend(band.rolls) }
  }

  @pile.sort_by(roll => -roll.color.l)
  @bands = accepted
  @tolerance = tolerance
}

// Accepts a band under a letter, or with none reopens it.
pub fn Columns.set_kept_letter(edit self, index: Size, kept_letter: Letter?) {
  require index < @bands.size
  proved require kept_letter is none
    or every at, band in @bands { at == index or band.kept_letter != kept_letter }

  claim @has_same_rolls(old self)
  claim @tolerance == old @tolerance and @pile == old @pile
  claim @bands == (old @bands).with_item_at(index, Band { ..(old @bands)[index], kept_letter })

  @bands[index].kept_letter = kept_letter
}

// Puts a band's rolls in the order of these names.
pub fn Columns.reorder(edit self, index: Size, names: [Text]) {
  require index < @bands.size
  claim @has_same_rolls(old self)
  claim is_permutation(@bands[index].rolls, (old @bands)[index].rolls)

  @bands[index].rolls.sort_by(roll => names.find(roll.name) else names.size)
}

// This may leave bands empty, until `tidy`.
pub fn Columns.cut_out(edit self, pieces: [Piece]) {
  claim @tolerance == old @tolerance and @pile == old @pile and @bands.size == old @bands.size
  claim every index, band in old @bands { @bands[index].is_left_of(band, pieces) }

  var bands = List<Band>()
  for at, band in @bands {
    invariant bands.size == at
      and every index, left in bands { left.is_left_of(@bands[index], pieces) }
    invariant every name: Text {
      count_named(bands, [], name) <= count_named(@bands[..at], [], name)
    }

    invariant every letter: Letter {
      bands.count(band => band.kept_letter == letter)
        == @bands[..at].count(band => band.kept_letter == letter)
    }

    bands.push(Band { ..band, rolls: what_is_left(band.rolls, pieces) })
  }

  @bands = bands
}

pub fn Columns.tidy(edit self) {
  claim @is_tidy() and @has_same_rolls(old self) and @tolerance == old @tolerance
  claim every name: Text { @times_named(name) == (old self).times_named(name) }
  claim every band in old @bands { band.rolls.is_empty() or @bands.has(band) }
  claim every band in @bands { (old @bands).has(band) }
  claim if (old self).is_tidy() { @bands == old @bands }

  @bands.retain(band => not band.rolls.is_empty())
  @bands.sort_by(band => -band.lightness())
}
