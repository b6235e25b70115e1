// What it means for a table to hold a profile's water. The other modules' claims start from this.
import ./design { Design }
import ./drift { Drift }
import ./samples { Samples }
import ./strip { Filler }

// The water at one pressure.
pub data Layer {
  neutral_oil: F32,      // cm³ that would make the float neutral if it had no ballast
  specific_volume: F32,  // cm³ of water to the gram
}

// No float and no sea is outside these bounds. They're all that the proofs know of the water.
pub spec fn Layer.is_plausible(self) -> Bool {
  -2e6 <= @neutral_oil <= 2e6 and 0.9 <= @specific_volume <= 1.1
}

// A layer for each decibar, from the surface down.
pub spec fn is_plausible(water: [Layer]) -> Bool {
  1 <= water.size <= 10_001 and every layer in water { layer.is_plausible() }
}

// Memory that's reused from one profile to the next.
pub data Scratch { samples: Samples = Samples {}, filler: Filler = Filler.new() }

// Fills in the two measures of a profile's layers.
pub fn fill(
  float: Design,
  drift: Drift,
  index: Size,
  edit scratch: Scratch,
  edit oils: [F32],
  edit volumes: [F32],
) {
  claim can_fill(float, drift, index, layers_of(float, oils, volumes))

  spec memory = Memory { scratch, oils, volumes }
  work_out(float, drift, index, edit scratch, edit oils, edit volumes)
  prove gives(float, drift, index, memory, layers_of(float, oils, volumes))
}

fn work_out(
  float: Design,
  drift: Drift,
  index: Size,
  edit scratch: Scratch,
  edit oils: [F32],
  edit volumes: [F32],
) {
  drift.load(index, edit scratch.samples)
  scratch.samples.merge_surface()
  scratch.filler.fill(float, scratch.samples, edit oils, edit volumes)
}

pub spec fn layers_of(float: Design, oils: [F32], volumes: [F32]) -> [Layer] {
  count = min(float.mission.target_dbar + 1, min(oils.size, volumes.size))
  range_list(0, count).map(i => Layer { neutral_oil: oils[i], specific_volume: volumes[i] })
}

// Whether `fill` can give these layers for this profile. That they're the same whatever was in its
// memory, and are those of the equation of state, is only tested.
pub spec fn can_fill(float: Design, drift: Drift, index: Size, water: [Layer]) -> Bool {
  any memory: Memory { gives(float, drift, index, memory, water) }
}

pub spec fn is_water_of(float: Design, drift: Drift, index: Size, water: [Layer]) -> Bool {
  water.size == float.mission.target_dbar + 1
    and is_plausible(water)
    and can_fill(float, drift, index, water)
}

data Memory { scratch: Scratch, oils: List<F32>, volumes: List<F32> }

spec fn gives(float: Design, drift: Drift, index: Size, memory: Memory, water: [Layer]) -> Bool {
  worked_out(float, drift, index, memory) is some(after)
    and identical(water, layers_of(float, after.oils, after.volumes))
}

// `work_out`, in a form that a claim can call. To a proof, it's none if that panics.
fn worked_out(float: Design, drift: Drift, index: Size, before: Memory) -> Memory? {
  var memory = copy before
  work_out(float, drift, index, edit memory.scratch, edit memory.oils, edit memory.volumes)
  memory
}
