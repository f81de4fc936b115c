// Proposes which rolls should share a band. It aims for long bands, since an order has to come from
// one, and for few rolls left alone. Nothing here is trusted: the board checks every roll it's
// given.
import ./color { Distance, Tolerance }
import ./distances { Distances }
import ./roll { Roll }
import ./sequence

// In a large lot, each band is grown from only this many rolls, to keep the search quick.
const max_seeds = 40

type Group = List<Size>

// Returns the names in each band, in their order. A roll that has no partner is left out.
pub fn propose(tolerance: Tolerance, rolls: [Roll]) -> List<List<Text>> {
  distances = Distances(tolerance.formula, rolls)
  var groups = longest_first(distances, tolerance.limit)
  while rescue_a_loner(distances, tolerance.limit, edit groups) {}

  groups
    .filter(group => group.size > 1)
    .map(group => distances.names(sequence.smoothest(distances, group)))
}

// Takes the longest group that it can find, again and again, until every roll is in one.
fn longest_first(distances: Distances, limit: Distance) -> List<Group> {
  var left = distances.indexes(), groups = List<Group>()
  while not left.is_empty() {
    seeds = left.chunks(left.size.ceil_div(max_seeds)).map(chunk => chunk[0])
    grown = seeds.map(seed => grow(distances, limit, seed, left))
    longest = grown.max_by(group => group.sum(i => distances.rolls[i].length))
      else panic("there's a seed while any roll is left")
    left.retain(i => not longest.has(i))
    groups.push(longest)
  }

  groups
}

// A roll that could still join a group, and its distance from the member that's least like it.
data Candidate { index: Size, worst: Distance }

// Adds whichever roll keeps the group tightest, until no other matches every member.
fn grow(distances: Distances, limit: Distance, seed: Size, left: [Size]) -> Group {
  var candidates = left.map(index => Candidate { index, worst: 0 })
  var group = Group(), newest = seed
  loop {
    group.push(newest)
    for edit candidate in candidates {
      candidate.worst = max(candidate.worst, distances.between(newest, candidate.index))
    }

    candidates.retain(candidate => candidate.index != newest and candidate.worst <= limit)
    newest = (candidates.min_by(candidate => candidate.worst) else return group).index
  }
}

// Finds a group for one roll that's alone. If a single member is in its way, that member may make
// room by moving to another group. Returns false if no roll could be helped.
fn rescue_a_loner(distances: Distances, limit: Distance, edit groups: List<Group>) -> Bool {
  for alone in 0..groups.size {
    if groups[alone].size != 1 { continue }
    loner = groups[alone][0]

    for host in 0..groups.size {
      clashes = groups[host].filter(member => distances.between(loner, member) > limit)
      if host == alone or clashes.size > 1 or clashes.size == groups[host].size { continue }

      if clashes.first() is some(guest) {
        refuge = refuge_for(distances, limit, guest, groups) else continue
        groups[host].retain(member => member != guest)
        groups[refuge].push(guest)
      }

      groups[host].push(loner)
      groups.remove(alone)
      return true
    }
  }

  false
}

fn refuge_for(distances: Distances, limit: Distance, guest: Size, groups: [Group]) -> Size? {
  groups.find_where(group => {
    group.all(member => member != guest and distances.between(guest, member) <= limit)
  })
}
