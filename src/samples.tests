import ./fixtures { example_drift }

test "a short profile leaves nothing of a longer one in its padding" {
  var samples = Samples {}
  for profile in reverse example_drift() {
    samples.load(profile)
    expect samples.list() == profile.samples
    expect samples.dbar[samples.count..][..padding].all(dbar => dbar == 2000.0)
  }
}
