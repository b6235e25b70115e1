import ./fixtures { example_drift }

test "a profile leaves nothing in its padding of one that had more samples" {
  var samples = Samples {}
  for profile in reverse example_drift() {
    samples.load(profile)
    expect fixtures.list_of(samples) == profile.samples
    expect samples.dbar[samples.count..][..padding].all(dbar => dbar == 2000.0)
  }
}

test "a profile is cut between two samples, at one or above the first" {
  profile = fixtures.water("cut", [(4.0, 20.0, 30.0), (20.0, 4.0, 34.0), (30.0, 2.0, 35.0)])
  (dbar, count, celsius) = each((2.0, 1, 20.0), (8.0, 2, 16.0), (20.0, 2, 4.0), (30.0, 3, 2.0))
  var samples = Samples {}
  samples.load(profile)
  samples.cut_at(dbar)
  expect samples.count == count and samples.dbar[count - 1] == dbar
  expect samples.celsius[count - 1..][..1 + padding].all(value => value == celsius)
}

test "a profile with no sample below the surface is left with its lightest water" {
  var samples = Samples {}
  samples.load(fixtures.water("afloat", [(-3.0, 20.0, 30.0), (each(-1.0, 0.0), 4.0, 34.0)]))
  samples.merge_surface()
  expect samples.count == 1
  for i in 0..=padding {
    expect (samples.dbar[i], samples.celsius[i], samples.salinity[i]) == (0.0, 20.0, 30.0)
  }
}
