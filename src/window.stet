// Finds the range of ballast that works in each profile, whatever weights there are.
//
// More ballast never makes a dive shallower, and never frees a float that was stuck. So each lane
// can close in on the two edges of its own profile's range.
import ./column { Level, lanes }
import ./design { Design, Grams }
import ./dive
import ./drift { Drift }

// Within the ranges of a Design, this much ballast sinks any float for good, and taking this much
// away leaves any float on the surface.
const decisive: Grams = 10_000_000

// Either edge is negative if mass has to come out of the hull. If `lightest` is above `heaviest`,
// no ballast does both jobs.
pub data Window {
  lightest: Grams,  // that reaches the target
  heaviest: Grams,  // that surfaces
}

// Two ballasts with an edge between them.
data Bracket { guess: Grams, light: Grams = -decisive, heavy: Grams = decisive }

fn Bracket.is_closed(self) -> Bool { @heavy - @light <= 0.01 }

fn Bracket.around(guess: F32) -> Bracket {
  Bracket {
    guess: Grams.from_float(F64(guess), :half_even) else panic("a design's ranges bound it"),
  }
}

// Tries the guess, then steps away from it twice as far each time, and then bisects.
fn Bracket.next_try(self) -> Grams {
  middle = (@light + @heavy).div(2, :down)
  if @guess <= @light {
    min(@light + max(@light - @guess, 0.01), middle)
  } else if @guess >= @heavy {
    max(@heavy - max(@guess - @heavy, 0.01), middle)
  } else {
    @guess
  }
}

fn Bracket.narrow(edit self, tried: Grams, is_past_edge: Bool) {
  if not (@light < tried < @heavy) { return }
  if is_past_edge { @heavy = tried } else { @light = tried }
}

// Returns a window for each lane.
pub fn search_group(float: Design, levels: [Level]) -> List<Window> {
  (lightest, heaviest) = dive.estimate_edges(float, levels)
  var reaching = lightest.map(guess => Bracket.around(guess))
  var sticking = heaviest.map(guess => Bracket.around(guess))
  while not (reaching.all(each => each.is_closed()) and sticking.all(each => each.is_closed())) {
    var ballasts = [Grams(0); lanes]
    for k, edit ballast in ballasts {
      ballast = if reaching[k].is_closed() {
        sticking[k].next_try()
      } else {
        reaching[k].next_try()
      }
    }

    for k, flown in dive.fly(float, levels, ballasts) {
      reaching[k].narrow(ballasts[k], flown.deepest_dbar == float.mission.target_dbar)
      sticking[k].narrow(ballasts[k], not flown.surfaces)
    }
  }

  List.filled_by(lanes, k => Window { lightest: reaching[k].heavy, heaviest: sticking[k].light })
}

// Returns a window for each of the profiles that have these indexes.
pub fn search(float: Design, drift: Drift, indexes: [Size]) -> List<Window> {
  column.map_groups(float, drift, indexes, levels => search_group(float, levels))
}
