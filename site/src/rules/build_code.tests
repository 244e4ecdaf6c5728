import ./helpers { Step, crowded_then, scattered }

test "any build reads back as it was" (steps: List<Step>) {
  build = crowded_then(steps)
  expect read(write(build)) == build
}

test "so does one with its parts anywhere, and its code needs no escapes in a link" (seed: u32) {
  build = scattered(seed, most: 30)
  expect read(write(build)) == build
  expect write(build).bytes.all(it => it is 'a'..='z' | '0'..='9' | '.' | '_')
}

test "a code that's damaged, or that breaks a rule, isn't read" {
  start = "cottage.harbor.dynamo_marlin.1.slot1.eight1_blaze.1.cpu"
  expect read("{start}_lark.1.slot3_hare.2") is not none
  for rest in [
    "lark.1.slot1", "lark.1.slot2", "marlin.2.slot4.eight1", "marlin.1", "ember.1", "hare.1.m2c",
    "hare.0", "hare.99", "hare", "hare.1.attic", "dodo.1", "",
  ] {
    expect read("{start}_{rest}") is none
  }

  expect read("") is none and read("thimble.continent.spark") is none
  expect read(start + List.filled_by(29, i => "_hare.{i + 1}").join("")) is none
}
