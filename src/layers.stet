// What it means for a table to hold a profile's water. The other modules' claims start from this.
import ./design { Design }
import ./drift { Drift }
import ./samples { Samples }
import ./strip { Filler }

// The water at one pressure.
pub data Layer {
  neutral_oil: F32,      // cm³ that would make the float neutral if it had no ballast
  specific_volume: F32,  // cm³ of water to the gram
}

// No float and no sea is outside these bounds. They're all that the proofs know of the water.
pub spec fn Layer.is_plausible(self) -> Bool {
  -2e6 <= @neutral_oil <= 2e6 and 0.9 <= @specific_volume <= 1.1
}

// A layer for each decibar, from the surface down.
pub spec fn is_plausible(water: [Layer]) -> Bool {
  1 <= water.size <= 10_001 and every layer in water { layer.is_plausible() }
}

// Memory that's reused from one profile to the next.
pub data Scratch { samples: Samples = Samples {}, filler: Filler = Filler.new() }

// A profile has a layer for each decibar down to the target, or to its end if it's short.
pub fn count_in(float: Design, drift: Drift, index: Size) -> Size {
  require index < drift.size()

  drift.target_in(index, float.mission.target_dbar) + 1
}

// Fills in the two measures of a profile's layers, and repeats the last until there are `count`.
pub fn fill(
  float: Design,
  drift: Drift,
  index: Size,
  count: Size,
  edit scratch: Scratch,
  edit oils: [F32],
  edit volumes: [F32],
) {
  require index < drift.size()
  require count_in(float, drift, index) <= count <= oils.size, volumes.size == oils.size

  claim can_fill_lane(float, drift, index, layers_of(count, oils, volumes))

  spec memory = Memory { scratch, oils, volumes }
  fill_own(float, drift, index, edit scratch, edit oils, edit volumes)
  own = count_in(float, drift, index)
  prove gives(float, drift, index, memory, layers_of(own, oils, volumes))
  oils[own..count].fill(oils[own - 1])
  volumes[own..count].fill(volumes[own - 1])
}

// Fills in just the profile's own layers.
fn fill_own(
  float: Design,
  drift: Drift,
  index: Size,
  edit scratch: Scratch,
  edit oils: [F32],
  edit volumes: [F32],
) {
  drift.load(index, edit scratch.samples)
  scratch.samples.merge_surface()
  scratch.filler.fill(
    float,
    scratch.samples,
    count_in(float, drift, index),
    edit oils,
    edit volumes,
  )
}

pub spec fn layers_of(count: Int, oils: [F32], volumes: [F32]) -> [Layer] {
  range_list(0, min(count, min(oils.size, volumes.size)))
    .map(i => Layer { neutral_oil: oils[i], specific_volume: volumes[i] })
}

// Whether `fill_own` can give these layers for this profile. That they're the same whatever was in
// its memory, and are those of the equation of state, is only tested.
spec fn can_fill(float: Design, drift: Drift, index: Size, water: [Layer]) -> Bool {
  any memory: Memory { gives(float, drift, index, memory, water) }
}

pub spec fn is_water_of(float: Design, drift: Drift, index: Size, water: [Layer]) -> Bool {
  index < drift.size()
    and water.size == count_in(float, drift, index)
    and is_plausible(water)
    and can_fill(float, drift, index, water)
}

// The lanes of a table are all as long, so a short profile's last layer may be repeated in its own.
pub spec fn can_fill_lane(float: Design, drift: Drift, index: Size, lane: [Layer]) -> Bool {
  index < drift.size()
    and repeats_after(lane, count_in(float, drift, index))
    and can_fill(float, drift, index, lane[..count_in(float, drift, index)])
}

pub spec fn repeats_after(lane: [Layer], count: Int) -> Bool {
  1 <= count <= lane.size and every i in count..lane.size { identical(lane[i], lane[count - 1]) }
}

data Memory { scratch: Scratch, oils: List<F32>, volumes: List<F32> }

spec fn gives(float: Design, drift: Drift, index: Size, memory: Memory, water: [Layer]) -> Bool {
  memory_after_filling(float, drift, index, memory) is some(after)
    and identical(water, layers_of(water.size, after.oils, after.volumes))
}

// `fill_own`, in a form that a claim can call. To a proof, it's none if that panics.
fn memory_after_filling(float: Design, drift: Drift, index: Size, before: Memory) -> Memory? {
  var memory = copy before
  fill_own(float, drift, index, edit memory.scratch, edit memory.oils, edit memory.volumes)
  memory
}
