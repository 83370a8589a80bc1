// Decides which calls are made, and when.
//
// A call's date can't be settled until the later calls are known. So the search is carried forward
// again from each date that it could have, as a branch. Branches are kept in order, earliest dates
// first, and a place that one of them has is left out of those after it, which could do no better
// from there. So all of a call's branches together cost about as much as one search.
import ./calls { Call, Fate, Reason }
import ./grid { Pixel }
import ./journey { Journey }
import ./reach { Reach }
import ./region { Region }
import ./search { advance }

// One choice of dates for the calls so far, and where the city could be at each step after them.
data Branch { fates: List<Fate>, first_step: Size, places: List<Region> }

// The first step that the branch doesn't get to.
fn Branch.end(self) -> Int { @first_step + @places.size }

// Where a city that sets out from this pixel could be at each step from `first_step` on, but for
// the places that are `taken`. It takes those that it finds.
fn spread(
  journey: Journey,
  reach: Reach,
  edit taken: [Region],
  from: Pixel,
  first_step: Size,
) -> List<Region> {
  grid = journey.land.grid
  var history = List<Region>(), places = Region.of(from)
  for step in first_step..taken.size {
    places = advance(journey, reach, places, journey.sky(step)).without(grid, taken[step])
    if places.is_empty() { break }
    taken[step].add(places)
    history.push(places)
  }

  history
}

// Each way to make the call after one of these branches. No route gets to step `life`.
fn branches_after(
  journey: Journey,
  reach: Reach,
  life: Size,
  parents: [Branch],
  call: Call,
) -> List<Branch> {
  openings = call.openings(journey, life)
  var branches = List<Branch>(), taken = List.filled(life, Region.empty())
  for parent in parents {
    for since, places in parent.places {
      arrival = parent.first_step + since
      if not (openings.has(arrival) and places.has(call.pixel)) { continue }
      first_step = arrival + call.rest + 1
      branches.push(Branch {
        fates: parent.fates + [Fate.made(arrival)],
        first_step,
        places: spread(journey, reach, edit taken, call.pixel, first_step),
      })
    }
  }

  branches
}

// `trunk` has everywhere that the city could be, with no calls.
fn why_missed(journey: Journey, reach: Reach, trunk: Branch, call: Call) -> Reason {
  if not journey.land.has(call.pixel) { return :at_sea }
  if call.earliest > call.latest { return :no_step }
  if call.openings(journey, 0).is_empty() { return :no_twilight }

  ends = branches_after(journey, reach, trunk.end(), [trunk], call).map(branch => branch.end())
  end = ends.max() else return :out_of_reach
  if end < trunk.end() { :fatal(end) } else { :crowded_out }
}

// Each call's fate. `reachable` has everywhere that the city could be at each step.
pub fn decide(journey: Journey, reachable: [Region], calls: [Call]) -> List<Fate> {
  if calls.is_empty() { return [] }

  reach = Reach(journey)
  life = reachable.size
  trunk = Branch { fates: [], first_step: 0, places: copy reachable }
  var fates = List<Fate>(), branches: List<Branch> = [trunk]
  for call in calls {
    next = branches_after(journey, reach, life, branches, call)
    if next.first_where(branch => branch.end() == life) is some(earliest) {
      fates = earliest.fates
      branches = next
    } else {
      miss = Fate.missed(why_missed(journey, reach, trunk, call))
      fates.push(miss)
      for edit branch in branches { branch.fates.push(miss) }
    }
  }

  fates
}
