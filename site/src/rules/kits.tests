import ./helpers { build_from }

fn kits(code: Str, kept: [Piece] = []) -> List<Kit> {
  build = build_from(code)
  allowed_kits(kit_of(build), build.items(), kept)
}

fn processors(code: Str) -> List<Processor> {
  Processor.all.filter(it => kits(code).any(kit => kit.processor == it))
}

fn supplies(code: Str) -> List<Supply> {
  Supply.all.filter(it => kits(code).any(kit => kit.chassis.supply == it))
}

test "a missing cooler or processor stays missing, and one that's there isn't dropped" {
  expect kits("cottage.harbor.spark").map(kit => kit.pieces().size) == List.filled(11 * 4, 3)
  expect kits("cottage.harbor.spark_puff.1").map(kit => kit.pieces().size)
    == List.filled(11 * 4 * 5, 4)
  expect kits("cottage.harbor.spark_blaze.1").all(kit => kit.pieces()[3] is :processor(_))
}

test "a processor only gives way to more cores, and to no graphics only if there's a card" {
  expect processors("cottage.harbor.spark_furnace.1.cpu") == [:furnace]
  expect processors("cottage.harbor.spark_blaze.1.cpu") == [:blaze, :furnace]
  expect processors("cottage.harbor.spark_ember.1.cpu_pigeon.1") == [:ember]
  expect processors("cottage.harbor.spark_ember.1.cpu_minnow.1") == [:ember, :blaze, :furnace]
}

test "a new supply may carry just 90% of its rating, and one that stays all of it" {
  // These draw 405 W and 450 W.
  parts = "orca.1_jotter.1_jotter.2_jotter.3_jotter.4_hare.1"
  more = "{parts}_octopus.1_courier.1_hare.2"
  expect supplies("cottage.harbor.dynamo_{parts}").has(:spark)
  expect not supplies("cottage.harbor.dynamo_{parts}".replace("hare", "gazelle")).has(:spark)
  expect supplies("cottage.harbor.spark_{more}").has(:spark)
  expect not supplies("cottage.harbor.spark_{more}".replace("courier", "cheetah")).has(:spark)
}

test "a kept part is in every kit" {
  code = "cottage.harbor.dynamo_blaze.1.cpu_puff.1"
  piece = each(
    Piece.case(:cottage),
    :board(:harbor),
    :supply(:dynamo),
    :cooler(:puff),
    :processor(:blaze),
  )
  expect kits(code, kept: [piece]) == kits(code).filter(kit => kit.pieces().has(piece))
}
