// The board of shade bands, and what a person can do to it.
import ./band { Band, Letter, is_kept, keep_different_letters, lettering }
import ./color { Tolerance }
import ./columns {
  Columns, Place, count_copies, count_named, end_to_end, end_to_end_counts, inserted,
  is_headed_by_band, is_tidy, others,
}
import ./cutting { are_left_of }
import ./grouping
import ./piece { Piece }
import ./roll {
  Pair, Roll, all_match, fits, is_named, is_widest, is_worst_mismatch, latest, mismatch,
  widest_pair,
}
import ./sequence

pub type Board { columns: Columns }
  claim @columns.is_tidy()

pub type Refusal = mismatch(Pair) | not_on_board

// An accepted band has a pair that's outside a tolerance which was asked for.
pub data TooTight { band: Size, pair: Pair }

pub fn Board.empty(tolerance: Tolerance) -> Board { Board { columns: Columns.empty(tolerance) } }

pub fn Board.tolerance(self) -> Tolerance { @columns.tolerance }

pub fn Board.bands(self) -> [Band] { @columns.bands }

pub fn Board.letters(self) -> List<Text> {
  // No two bands share a letter.
  claim result.size == @bands().size and every i, one in result {
    every j, other in result { i == j or one != other }
  }

  band.letters(@bands())
}

pub fn Board.pile(self) -> [Roll] { @columns.pile }

pub fn Board.rolls(self) -> List<Roll> {
  claim every roll: Roll { result.count_of(roll) == @columns.copies(roll) }

  proof end_to_end_counts(@bands(), @pile())
  @bands().flat_map(band => band.rolls) + @pile()
}

// A roll with this name, this length and these readings is on the board.
pub spec fn Board.has(self, roll: Roll) -> Bool { @columns.copies(roll) >= 1 }

pub fn Board.place_of(self, name: Str) -> Place? {
  claim (result is none) == (@columns.times_named(name) == 0)
  claim if result is some(place) {
    @columns.has(place) and @columns.rolls_at(place).any(roll => roll.name == name)
  }

  (try @columns.locate(name)).0
}

pub fn Board.find(self, name: Str) -> Roll? {
  claim (result is none) == (@columns.times_named(name) == 0)
  claim if result is some(roll) { roll.name == name and @has(roll) }

  (place, position) = try @columns.locate(name)
  @columns.rolls_at(place)[position]
}

pub proof fn Board.finds(self, roll: Roll) {
  require @has(roll)
  claim @find(roll.name) is not none

  end_to_end_counts(@bands(), @pile())
  prove end_to_end(@bands(), @pile()).has(roll)
}

// A name is enough to tell a roll in a band from every other.
pub proof fn Board.names_differ(self) {
  claim every i, band in @bands() {
    every j, other_band in @bands() {
      every m, one in band.rolls {
        every n, other in other_band.rolls { (i == j and m == n) or one.name != other.name }
      }
    }
  } by {
    @columns.name_has_one_place(i, m, j, n)
  }
}

// Moves a roll, so that `position` others come before it in its new place.
pub fn Board.move(edit self, name: Str, to: Place, position: Size) {
  claim @columns.has_same_rolls(old @columns) and @tolerance() == old @tolerance()
  claim if fails { identical(self, old self) }

  // An allowed move puts the roll where it was dropped, and disturbs no other.
  claim if succeeds {
    (old self).find(name) is some(roll) and @has_placed(old self, roll, to, position)
  }

  // A move is refused only for a mismatch, and the one that it names is the worst.
  claim if (old self).find(name) is some(roll) and (old @columns).has(to) {
    succeeds == (to == :pile or fits(@tolerance(), roll, (old @columns).rolls_at(to)))
  }

  claim (fails :not_on_board) == ((old self).find(name) is none or not (old @columns).has(to))
  claim if fails :mismatch(pair) {
    @find(name) == pair.one
      and is_worst_mismatch(@tolerance(), pair, pair.one, @columns.rolls_at(to))
  }

  (from, at) = @columns.locate(name) else fail Refusal.not_on_board
  if not @columns.has(to) { fail Refusal.not_on_board }
  if to != :pile
      and mismatch(@tolerance(), @columns.rolls_at(from)[at], @columns.rolls_at(to)) is some(pair) {
    fail Refusal.mismatch(pair)
  }

  roll = @columns.take_out(from, at)
  @columns.put_in(roll, to, position)
  @columns.tidy()
}

// Adds a roll to the pile. If the board has one of that name, this is a new measurement of it,
// which takes its place for as long as it still matches its band.
pub fn Board.add(edit self, roll: Roll) {
  claim @has(roll) and @keeps_others(old self, roll.name)
  claim @tolerance() == old @tolerance()

  // A roll that's measured again keeps its place exactly when it matches the rest of its band.
  claim if (old @columns).locate(roll.name) is some((from, at)) {
    rest = others((old @columns).rolls_at(from), roll.name)
    @has_placed(old self, roll, if fits(@tolerance(), roll, rest) { from } else { :pile }, at)
  } else {
    @has_placed(old self, roll, :pile, old @pile().size)
  }

  if @columns.locate(roll.name) is some((from, at)) {
    @columns.take_out(from, at)
    stays = from == :pile or mismatch(@columns.tolerance, roll, @columns.rolls_at(from)) is none
    @columns.put_in(roll, if stays { from } else { :pile }, at)
  } else {
    prove every band in @bands() { others(band.rolls, roll.name) == band.rolls }
    @columns.put_in(roll, :pile, @columns.pile.size)
  }

  @columns.tidy()
}

// As `add`, for rolls that were measured together.
pub fn Board.add_all(edit self, rolls: [Roll]) {
  claim @tolerance() == old @tolerance()
  claim every at, roll in rolls { is_named(rolls[at + 1..], roll.name) or @has(roll) }
  claim every roll: Roll {
    is_named(rolls, roll.name) or @has(roll) == (old self).has(roll)
  }

  claim every band in old @bands() {
    measured = band.rolls.map(roll => latest(roll, rolls))
    not all_match(@tolerance(), measured) or @bands().has(Band { ..band, rolls: measured })
  }

  claim every band in @bands() {
    any was in old @bands() { band.is_remnant_of(was) }
  }

  for done, roll in rolls {
    invariant @columns.bands == old @bands()
    invariant every at in 0..done { @columns.times_named(rolls[at].name) >= 1 }

    if @columns.locate(roll.name) is none { @columns.put_in(roll, :pile, @columns.pile.size) }
  }

  prove every at, roll in rolls {
    is_named(rolls[at + 1..], roll.name)
      or (@columns.locate(roll.name) is some((place, position))
        and @columns.copies(@columns.rolls_at(place)[position]) >= 1
        and latest(@columns.rolls_at(place)[position], rolls) == roll)
  }

  @columns.measure_again(rolls)
  @columns.tidy()
}

pub fn Board.remove(edit self, name: Str) {
  claim @find(name) is none and @keeps_others(old self, name)
  claim @tolerance() == old @tolerance() and @pile() == others(old @pile(), name)
  claim every band in old @bands() { @has_band(others(band.rolls, name), band.kept_letter) }

  (place, position) = @columns.locate(name) else return
  @columns.take_out(place, position)
  @columns.tidy()
}

pub fn Board.rename(edit self, name: Str, new_name: Str) {
  require @find(new_name) is none
  claim @is_renamed(old self, name, new_name)
  claim every roll: Roll {
    not (old self).has(Roll { ..roll, name }) or @has(Roll { ..roll, name: new_name })
  }

  spec before = @columns.bands
  @columns.rename(name, new_name)
  prove every index, band in @columns.bands { band.lightness() == before[index].lightness() } by {
    roll.keep_their_lightness(band.rolls, before[index].rolls, name, new_name)
  }
}

pub spec fn Board.is_renamed(self, before: Board, name: Str, new_name: Str) -> Bool {
  @columns.is_renamed(before.columns, name, new_name)
}

spec fn Board.keeps_others(self, before: Board, name: Str) -> Bool {
  every roll: Roll {
    roll.name == name or @columns.copies(roll) == before.columns.copies(roll)
  }
}

// The roll is at this position in this place, and every other is where it was, in the same order.
spec fn Board.has_placed(self, before: Board, roll: Roll, to: Place, position: Size) -> Bool {
  @pile() == after_placing(before.pile(), roll, to == :pile, position)
    and (to != :new_band or @has_band([roll], none))
    and every index, band in before.bands() {
      @has_band(
        after_placing(band.rolls, roll, to == Place.band(index), position),
        band.kept_letter,
      )
    }
}

spec fn after_placing(rolls: [Roll], roll: Roll, is_here: Bool, position: Size) -> [Roll] {
  rest = others(rolls, roll.name)
  if is_here { inserted(rest, roll, position) } else { rest }
}

// A band is known by its rolls, since its place can change. One that has none left is gone.
spec fn Board.has_band(self, rolls: [Roll], kept_letter: Letter?) -> Bool {
  rolls.is_empty()
    or any band in @bands() { band.rolls == rolls and band.kept_letter == kept_letter }
}

// Proposes bands afresh at this tolerance, for every roll that isn't in an accepted one.
pub fn Board.regroup(edit self, tolerance: Tolerance) {
  claim @columns.has_same_rolls(old @columns)
  claim if fails { identical(self, old self) } else { @tolerance() == tolerance }
  claim every band in old @bands() { not band.is_accepted() or @bands().has(band) }
  claim succeeds
    == every band in old @bands() { not band.is_accepted() or all_match(tolerance, band.rolls) }

  // Only a person accepts a band.
  claim every band in @bands() { not band.is_accepted() or (old @bands()).has(band) }

  // A refusal names an accepted band, and its worst pair, which is outside the tolerance.
  claim if fails TooTight { band, pair } {
    band < @bands().size
      and @bands()[band].is_accepted()
      and is_widest(tolerance.formula, pair, @bands()[band].rolls)
      and pair.distance > tolerance.limit
  }

  for index, band in @columns.bands {
    if band.is_accepted()
        and widest_pair(tolerance.formula, band.rolls) is some(pair)
        and pair.distance > tolerance.limit {
      fail TooTight { band: index, pair }
    }
  }

  @columns.loosen(tolerance)
  proposal = grouping.propose(tolerance, @columns.pile)
  for names in proposal { @columns.gather(names) }
  @columns.tidy()
}

pub fn Board.set_accepted(edit self, index: Size, is_accepted: Bool) {
  require index < @bands().size
  claim @columns.has_same_rolls(old @columns)
  claim @tolerance() == old @tolerance() and @pile() == old @pile()

  // A band is accepted under the letter that it was showing.
  spec kept = if is_accepted { some(lettering(old @bands())[index]) } else { none }
  claim every at, band in old @bands() {
    @has_band(band.rolls, if at == index { kept } else { band.kept_letter })
  }

  @columns.set_kept_letter(index, if is_accepted { lettering(@bands())[index] } else { none })
  @columns.tidy()
}

// Puts a band in an order in which neighboring rolls differ little.
pub fn Board.smooth(edit self, index: Size) {
  claim @columns.has_same_rolls(old @columns)
  claim @tolerance() == old @tolerance() and @pile() == old @pile()
  claim every at, band in old @bands() {
    if at == index {
      any smoothed in @bands() {
        is_permutation(smoothed.rolls, band.rolls) and smoothed.kept_letter == band.kept_letter
      }
    } else {
      @bands().has(band)
    }
  }

  names = sequence.smoothed(@tolerance().formula, @bands()[index].rolls)
  @columns.reorder(index, names)
  @columns.tidy()
}

// Takes these pieces off the rolls that are in bands.
pub fn Board.cut_out(edit self, pieces: [Piece]) {
  claim @is_left_of(old self, pieces)

  @columns.cut_out(pieces)
  @columns.tidy()
}

// Each roll is shorter by just its pieces, in the band that it was in, or is gone if that was all.
pub spec fn Board.is_left_of(self, before: Board, cut: [Piece]) -> Bool {
  @tolerance() == before.tolerance()
    and @pile() == before.pile()
    and (every band in @bands() {
      any was in before.bands() { band.is_left_of(was, cut) }
    })
    and every was in before.bands() {
      are_left_of([], was.rolls, cut) or any band in @bands() { band.is_left_of(was, cut) }
    }
}

pub data Saved { tolerance: Tolerance, bands: List<SavedBand>, pile: List<Roll> }
pub data SavedBand { rolls: List<Roll>, is_accepted: Bool = false, letter: Letter? = none }

// A save that has no letters is from when each band was lettered by its place.
fn Saved.read_bands(self) -> List<Band> {
  claim result.size == @bands.size and every at, band in @bands {
    result[at].rolls == band.rolls and result[at].is_accepted() == band.is_accepted
  }

  List.filled_by(@bands.size, index => {
    SavedBand { rolls, is_accepted, letter } = @bands[index]
    Band { rolls, kept_letter: if is_accepted { letter else index } else { none } }
  })
}

// Saved text may have been edited by hand, so the board is built up again by its own rules. A roll
// that doesn't match its band is left in the pile, and a band whose letter is taken is reopened.
pub Board is StandIn {
  fn stand_in(self) -> Saved {
    bands = @bands().map(band => {
      SavedBand { rolls: band.rolls, is_accepted: band.is_accepted(), letter: band.kept_letter }
    })

    Saved { tolerance: @tolerance(), bands, pile: @pile() }
  }

  fn from_stand_in(take saved: Saved) -> Board? {
    // Whatever was saved, it's refused only for a name that's there twice, and no roll is lost.
    claim (result is not none)
      == every name: Text { count_named(saved.read_bands(), saved.pile, name) <= 1 }
    claim if result is some(board) {
      board.tolerance() == saved.tolerance and every roll: Roll {
        board.columns.copies(roll) == count_copies(saved.read_bands(), saved.pile, roll)
      }
    }

    claim if result is some(board) and saved.keeps_the_rules() {
      board.bands() == saved.read_bands() and board.pile() == saved.pile
    }

    bands = saved.read_bands()
    spec was = saved
    spec listed = end_to_end(bands, saved.pile)
    proof end_to_end_counts(bands, saved.pile)
    var columns = Columns.empty(saved.tolerance)
    for at, roll in bands.flat_map(band => band.rolls) + saved.pile {
      invariant columns.tolerance == was.tolerance
        and columns.bands.is_empty()
        and columns.pile == listed[..at]

      prove listed.count(other => other.name == roll.name) > columns.times_named(roll.name)
      if columns.locate(roll.name) is not none { return none }
      columns.put_in(roll, :pile, columns.pile.size)
    }

    for index, band in bands {
      invariant if was.keeps_the_rules() {
        columns.bands == bands[..index] and columns.pile == end_to_end(bands[index..], was.pile)
      }

      // This band's rolls are the next in the pile,
      prove if was.keeps_the_rules() { columns.pile[..band.rolls.size] == band.rolls }

      // so `gather` passes over none of them.
      prove if was.keeps_the_rules() {
        is_headed_by_band(columns.pile, band.rolls.map(roll => roll.name), was.tolerance)
      }

      columns.gather(band.rolls.map(roll => roll.name))

      // No band before it has its letter.
      prove if was.keeps_the_rules() and band.kept_letter is some(letter) {
        bands[..index + 1].count(other => other.kept_letter == letter) <= 1
          and not is_kept(bands[..index], letter)
          and not is_kept(columns.bands, letter)
      }

      if band.kept_letter is some(letter) and not is_kept(columns.bands, letter) {
        columns.set_kept_letter(index, letter)
      }
    }

    columns.tidy()
    Board { columns }
  }
}

spec fn Saved.keeps_the_rules(self) -> Bool {
  bands = @read_bands()
  is_tidy(bands)
    and keep_different_letters(bands)
    and every band in bands { all_match(@tolerance, band.rolls) }
}

// A saved board comes back just as it was: every roll in its place, and every accepted band
// accepted under its letter.
pub proof fn comes_back_as_saved(board: Board) {
  claim Board.from_stand_in(board.stand_in()) == board
}
