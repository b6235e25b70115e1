// One profile's samples, as a column for each measure, so that vector code can load 16 at once.
import ./profiles { Profile }
import ./seawater

pub const block = 16

// Each column holds `count` samples, and then repeats the last for at least `padding` more. It's
// reused from one profile to the next, so it may be longer still.
pub data Samples {
  count: Size = 0,
  dbar: List<F64> = [],
  celsius: List<F64> = [],
  salinity: List<F64> = [],
}

pub const padding = 2 * block

// Makes room for a profile, whose values the caller then fills in.
pub fn Samples.resize(edit self, count: Size) {
  @count = count
  size = count.round_up(block) + padding
  if @dbar.size >= size { return }
  @dbar.grow_to(size, 0.0)
  @celsius.grow_to(size, 0.0)
  @salinity.grow_to(size, 0.0)
}

pub fn Samples.load(edit self, profile: Profile) {
  @resize(profile.samples.size)
  for i in 0..@count + padding {
    sample = profile.samples[min(i, @count - 1)]
    (@dbar[i], @celsius[i], @salinity[i]) = (sample.dbar, sample.celsius, sample.salinity)
  }
}

// A sample that reads below zero was taken at the surface. Leaves one sample there, with the
// lightest of their waters, since the float has to rise through that.
pub fn Samples.merge_surface(edit self) {
  if @dbar[0] >= 0.0 { return }

  last = @dbar[..@count].partition_point(dbar => dbar <= 0.0) - 1
  volumes = List.filled_by(last + 1, i => seawater.specific_volume(@celsius[i], @salinity[i], 0.0))
  lightest = volumes.find_max_by(volume => volume) else panic("there's a sample")
  (celsius, salinity) = (@celsius[lightest], @salinity[lightest])

  // If it's the last sample too, the padding repeats it.
  copies = if last == @count - 1 { 1 + padding } else { 1 }
  @dbar[last..][..copies].fill(0.0)
  @celsius[last..][..copies].fill(celsius)
  @salinity[last..][..copies].fill(salinity)
  @count -= last
  @dbar.copy_items(last, 0, @count + padding)
  @celsius.copy_items(last, 0, @count + padding)
  @salinity.copy_items(last, 0, @count + padding)
}

// Ends the profile at this pressure, which has to be no deeper than its last sample.
pub fn Samples.cut_at(edit self, dbar: F64) {
  var last = @count - 1
  while last > 0 and @dbar[last - 1] >= dbar { last -= 1 }

  above = max(last - 1, 0)
  share = if last == 0 { 0.0 } else { (dbar - @dbar[above]) / (@dbar[last] - @dbar[above]) }
  celsius = between(@celsius[above], @celsius[last], share)
  salinity = between(@salinity[above], @salinity[last], share)
  @count = last + 1
  @dbar[last..][..1 + padding].fill(dbar)
  @celsius[last..][..1 + padding].fill(celsius)
  @salinity[last..][..1 + padding].fill(salinity)
}

// For a share from 0 to 1, rounding can't make this negative unless an end is.
pub inline fn between(top: F64, bottom: F64, share: F64) -> F64 { top + share * (bottom - top) }
