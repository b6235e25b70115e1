// Finds the range of ballast that works in each profile, whatever weights there are.
//
// More ballast never makes a dive shallower, and never frees a float that was stuck. So each lane
// can bisect for the two edges of its own profile's range.
import arrays
import ./column { lanes }
import ./design { Design, Grams }
import ./dive
import ./profiles { Profile }

// Within the ranges of a Design, this much ballast sinks any float for good, and taking this much
// away leaves any float on the surface.
const decisive: Grams = 10_000_000

// Either edge is negative if mass has to come out of the hull. If `lightest` is above `heaviest`,
// no ballast does both jobs.
pub data Window {
  lightest: Grams,  // that reaches the target
  heaviest: Grams,  // that surfaces
}

// Two ballasts with an edge between them.
data Bracket { light: Grams = -decisive, heavy: Grams = decisive }

fn Bracket.is_closed(self) -> Bool { @heavy - @light <= 0.01 }

fn Bracket.middle(self) -> Grams { (@light + @heavy).div(2, :down) }

fn Bracket.narrow(edit self, tried: Grams, is_past_edge: Bool) {
  if not (@light < tried < @heavy) { return }
  if is_past_edge { @heavy = tried } else { @light = tried }
}

fn search_group(float: Design, group: [Profile]) -> List<Window> {
  levels = column.tabulate(float, group)
  var reaching = [Bracket {}; lanes], sticking = [Bracket {}; lanes]
  while not (reaching.all(each => each.is_closed()) and sticking.all(each => each.is_closed())) {
    // A dive says something about both edges, so the two searches share their early rounds.
    ballasts = arrays.filled_by<lanes, Grams>(k => {
      if reaching[k].is_closed() { sticking[k].middle() } else { reaching[k].middle() }
    })

    for k, flown in dive.fly(float, levels, ballasts) {
      reaching[k].narrow(ballasts[k], flown.deepest_dbar == float.mission.target_dbar)
      sticking[k].narrow(ballasts[k], not flown.surfaces)
    }
  }

  List.filled_by(group.size, k => Window {
    lightest: reaching[k].heavy,
    heaviest: sticking[k].light,
  })
}

// Returns a window for each profile.
pub fn search(float: Design, drift: [Profile]) -> List<Window> {
  column.map_groups(drift, group => search_group(float, group))
}
