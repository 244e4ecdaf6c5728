import ../rules/helpers { build_from }

fn said_of(code: Str) -> List<Notice> { notices(build_from(code)) }

test "each thing that a computer needs is asked for when it alone is missing" {
  parts = ["blaze.1.cpu", "breeze.1.mount.fan1", "jotter.1.a2", "hare.1.m2a", "minnow.1.slot1"]
  details = parts.flat_map(absent => {
    rest = parts.filter(part => part != absent).join("_")
    said_of("cottage.harbor.dynamo_lark.1.slot3_{rest}").filter_map(notice => notice.detail)
  })

  expect details == [
    "It still needs a processor.",
    "It still needs a cooler.",
    "It still needs memory.",
    "It still needs a drive.",
    "It still needs graphics, from a card or the processor.",
  ]
}

test "no kind of problem hides another, and any one keeps a build from being ready" {
  (is_weak, is_slow) = (each(false, true), each(false, true))
  (has_spare, lacks_memory) = (each(false, true), each(false, true))
  code = "townhouse.mainland.{if is_weak { "spark" } else { "dynamo" }}"
    + "_furnace.1.cpu_gale.1.mount.fan1_marlin.1.slot1.eight1"
    + (if is_slow { "_cheetah.1.m2b" } else { "_cheetah.1.m2a" })
    + (if has_spare { "_leviathan.1" } else { "" })
    + (if lacks_memory { "" } else { "_jotter.1.a2" })

  var expected = List<Text>()
  if is_weak {
    expected.push("The whole computer would switch off under load")
  }

  if is_slow {
    expected.push("Cheetah 4 TB is slowed from Gen 5 ×4 to Gen 4 ×4")
  }

  if has_spare { expected.push("Leviathan 90 is waiting on the bench") }
  if lacks_memory { expected.push("Not finished yet") }
  if expected.is_empty() { expected.push("Ready to build") }
  expect said_of(code).map(notice => notice.headline) == expected
}
