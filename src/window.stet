// Finds the range of ballast that works in each profile, whatever weights there are.
//
// More ballast never makes a dive shallower, and never frees a float that was stuck. So each lane
// can close in on the two edges of its own profile's range.
import ./column { Level, Row, lanes }
import ./design { Ballast, Design, Grams, decisive }
import ./dive
import ./drift { Drift }

// Either edge is negative if mass has to come out of the hull. If `lightest` is above `heaviest`,
// no ballast does both jobs.
pub data Window {
  lightest: Grams,  // that reaches the target
  heaviest: Grams,  // that surfaces
}

// Two ballasts with an edge between them.
data Bracket { guess: Grams, light: Grams = -decisive, heavy: Grams = decisive }

fn Bracket.is_closed(self) -> Bool { @heavy - @light <= 0.01 }

fn Bracket.around(guess: F32) -> Bracket {
  Bracket {
    guess: Grams.from_float(F64(guess), :half_even) else panic("a design's ranges bound it"),
  }
}

// Tries the guess, then steps away from it twice as far each time, and then bisects.
fn Bracket.next_try(self) -> Grams {
  middle = (@light + @heavy).div(2, :down)
  if @guess <= @light {
    min(@light + max(@light - @guess, 0.01), middle)
  } else if @guess >= @heavy {
    max(@heavy - max(@guess - @heavy, 0.01), middle)
  } else {
    @guess
  }
}

fn Bracket.narrow(edit self, tried: Grams, is_past_edge: Bool) {
  if not (@light < tried < @heavy) { return }
  if is_past_edge { @heavy = tried } else { @light = tried }
}

// Returns a window for each lane, as if there were only these levels.
fn search_levels(float: Design, levels: [Level]) -> List<Window> {
  (lightest, heaviest) = dive.estimate_edges(float, levels)
  var reaching = lightest.map(guess => Bracket.around(guess))
  var sticking = heaviest.map(guess => Bracket.around(guess))
  while not (reaching.all(each => each.is_closed()) and sticking.all(each => each.is_closed())) {
    var ballasts: [Ballast; lanes] = [0; lanes]
    for k, edit ballast in ballasts {
      ballast = if reaching[k].is_closed() {
        sticking[k].next_try()
      } else {
        reaching[k].next_try()
      }
    }

    found = dive.outcomes(float, levels, ballasts)
    for k, ballast in ballasts {
      reaching[k].narrow(ballast, dive.has(found.reaches, k))
      sticking[k].narrow(ballast, not dive.has(found.surfaces, k))
    }
  }

  List.filled_by(lanes, k => Window { lightest: reaching[k].heavy, heaviest: sticking[k].light })
}

// A first estimate of the edges only looks at one level in this many.
const stride = 64

// Returns a window for each lane.
//
// Only a few levels come near to stopping a float, so it searches those that matter between two
// ballasts. If a window's edges turn out to be between them, it's the window of the whole table.
pub fn search_group(float: Design, levels: [Level]) -> List<Window> {
  (lightest, heaviest) = dive.estimate_edges(float, levels, stride)
  var light = [F32(0); lanes], heavy = [F32(0); lanes]
  for k in 0..lanes {
    (light[k], heavy[k]) = (below(lower(lightest[k], heaviest[k])), above(heaviest[k]))
  }

  for _ in 0..2 {
    windows = search_levels(float, dive.risky_levels(float, levels, light, heavy))
    var is_settled = true
    for k, window in windows {
      (least, most) = (F32(min(window.lightest, window.heaviest)), F32(window.heaviest))
      if least < light[k] { (light[k], is_settled) = (below(least), false) }
      if most > heavy[k] { (heavy[k], is_settled) = (above(most), false) }
    }

    if is_settled { return windows }
  }

  search_levels(float, levels)
}

fn lower(a: F32, b: F32) -> F32 {
  if a < b { a } else { b }
}

// These leave room for an estimate's error.
fn below(grams: F32) -> F32 { grams - (0.02 + grams.abs() * 1e-6) }

fn above(grams: F32) -> F32 { grams + (0.02 + grams.abs() * 1e-6) }

// Returns a window for each of the profiles that have these indexes.
pub fn search(float: Design, drift: Drift, indexes: [Size]) -> List<Window> {
  var windows = List.filled(indexes.size, Window { lightest: 0, heaviest: 0 })
  windows.parallel_chunks(column.batch_size(indexes.size), (first, edit batch) => {
    column.each_group(float, drift, indexes[first..][..batch.size], (levels, positions) => {
      found = search_group(float, levels)
      for k, position in positions { batch[position] = found[k] }
    })
  })

  windows
}
