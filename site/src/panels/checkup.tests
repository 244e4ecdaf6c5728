import test_tabs { css, open_tab }
import ../page_helpers { headlines, offered_moves, open_build, open_example, part_in }
import ../rules/examples { Example }

with test_tabs

test "a part that's switched off is flagged, with the part responsible" {
  tab = open_tab("/")
  expect headlines(tab) == ["Granary 12 TB is switched off"]
  expect tab.texts(css(".finding > p")) == ["Gazelle 2 TB is in M.2 B, which switches off SATA 1."]
}

test "a slowed part names each of the parts that slow it" {
  tab = open_build(
    "lighthouse.continent.thunder_ember.1.cpu_marlin.1.slot1.eight1_hare.1.m2b_cheetah.1.m2c"
  )
  expect headlines(tab) == [
    "Marlin 70 is slowed from Gen 4 ×16 to Gen 4 ×4",
    "Cheetah 4 TB is slowed from Gen 5 ×4 to Gen 4 ×4",
    "Not finished yet",
  ]
  expect tab.texts(css(".finding > p")) == [
    "Ember 6G feeds PCIe 1, and can only give it Gen 4 ×4.",
    "Hare 1 TB is in M.2 B, which cuts PCIe 1 to Gen 4 ×4.",
    "Continent Pro only wires M.2 C for Gen 4 ×4.",
    "It still needs a cooler and memory.",
  ]
}

test "a weak supply and a weak cooler are both blamed" {
  tab = open_example(:small_and_hot)
  expect headlines(tab) == [
    "The whole computer would switch off under load",
    "Furnace 16 is slowed from 5.6 GHz to 4.1 GHz",
  ]
  expect tab.texts(css(".finding > p")) == [
    "Spark 450 gives 450 W, and the parts draw 496 W.",
    "Puff 80 can't take away all of its heat.",
  ]
}

test "a build is only ready when it has all that it needs" {
  expect headlines(open_example(:sensible)) == ["Ready to build"]
  rest = "cottage.harbor.dynamo_breeze.1.mount.fan1_jotter.1.a2_hare.1.m2a"
  expect headlines(open_build("{rest}_ember.1.cpu")) == ["Ready to build"]
  expect open_build("{rest}_blaze.1.cpu").texts(css(".finding > p"))
    == ["It still needs graphics, from a card or the processor."]
}

test "a flag offers a move of the part or of its culprit, whichever mends it" {
  (example, fix) = each(
    (Example.vanishing_drive, "Move Granary 12 TB to SATA 4"),
    (Example.halved_card, "Move Heron 4K to PCIe 4"),
  )
  tab = open_example(example)
  tab.click(fix)
  expect headlines(tab) == ["Ready to build"]
}

test "no move is offered when none helps, and one that has a cost says so" {
  expect open_example(:small_and_hot).count(css(".fix")) == 0
  tab = open_build("cottage.harbor.dynamo_courier.1.slot1_marlin.1.slot4.eight1_lark.1.slot3")
  expect offered_moves(tab) == ["Move Marlin 70 to PCIe 1"]
  expect tab.texts(css(".finding small")) == ["The catch: Courier 10G is slowed by Lark Studio."]
}

test "a part on the bench is offered a seat that another can give up" {
  tab = open_build("cottage.harbor.dynamo_lark.1.slot3_orca.1")
  tab.click("Move Orca 80 to PCIe 1")
  expect tab.texts(css(".part .name")) == ["Orca 80", "Lark Studio"]
}

test "a part that a link leaves on the bench says that there's room for it" {
  tab = open_tab("/?build=cottage.harbor.dynamo_marlin.1")
  reason = "There's room for it, but it hasn't been seated."
  expect tab.texts(css(".finding[data-tone=off] > p, .entry em")) == [reason, reason]
  expect offered_moves(tab) == ["Move Marlin 70 to PCIe 1"]
}

test "a part in a slow socket is told who has the faster one" {
  tab = open_build("townhouse.mainland.dynamo_cheetah.1.m2a_hare.1.m2b_cheetah.2.m2c")
  expect tab.texts(css(".finding[data-tone=slow] > p"))
    == ["Mainland Plus only wires M.2 C for Gen 4 ×4.", "Cheetah 4 TB has M.2 A, which is faster."]
}

test "a build whose only problem is its supply isn't ready" {
  tab = open_build(
    "townhouse.mainland.spark_furnace.1.cpu_gale.1.mount.fan1_jotter.1.a2_hare.1.m2a_marlin.1.slot1.eight1"
  )
  expect headlines(tab) == ["The whole computer would switch off under load"]
}

test "a move isn't offered if it would leave the flagged part as it is, or switch it off" {
  (code, headline) = each(
    // Either M.2 drive switches off PCIe 4, so swapping them is no use.
    ("cottage.harbor.dynamo_hare.1.m2a_gazelle.1.m2b_minnow.1.slot1_heron.1.slot4", "switched off"),
    // Moving the Marlin to the dead PCIe 4 only makes room for the Courier.
    (
      "lighthouse.harbor.thunder_ember.1.cpu_hare.1.m2a_hare.2.m2b_lark.1.slot4"
        + "_marlin.1.slot1.eight1_courier.1",
      "Marlin 70 is slowed",
    ),
  )
  tab = open_build(code)
  at = headlines(tab).find_where(it => it.contains(headline)) else panic("no flag")
  expect tab.texts(css(".finding:nth-of-type({at + 1}) .fix")) == []
}

test "a supply with too few plugs for a card is blamed, and not the card that has its only one" {
  tab = open_build("townhouse.mainland.spark_marlin.1.slot3.eight1_orca.1")
  expect tab.texts(css(".finding[data-tone=off] > p"))
    == ["It needs 3 × 8-pin plug, and Spark 450 has only 1. Marlin 70 has PCIe 3."]
}

const no_easy_move = "There's no easy move that mends this. Try “Make it work”, above."

test "a Wi-Fi card is mended by moving a drive, though moving it would seat a spare" {
  tab = open_build(
    "cottage.harbor.dynamo_blaze.1.cpu_breeze.1.mount.fan1_ledger.1.a2_marlin.1.slot1.eight1"
      + "_hare.1.m2b_lark.1.slot3_pigeon.1.slot4_lark.2"
  )
  expect tab.texts(css(".finding:first-of-type :is(h3, .fix, small)"))
    == ["Pigeon 7 is switched off", "Move Hare 1 TB to M.2 A"]
  tab.click("Move Hare 1 TB to M.2 A")
  expect headlines(tab) == ["Lark Studio #2 is waiting on the bench"]
}

test "a Wi-Fi card isn't offered the graphics card's slot, even if there's no other way" {
  tab = open_example(:sensible)
  for label in ["Add Hare 1 TB", "Cards", "Add Lark Studio", "Add Lark Studio"] { tab.click(label) }
  expect tab.texts(css(".finding:first-of-type :is(h3, .fix, small)"))
    == ["Pigeon 7 is switched off", no_easy_move]
}

test "a move that switches on a graphics card may switch off another kind of part, and says so" {
  tab = open_build(
    "townhouse.harbor.turbine_gazelle.1.m2b_heron.1.slot1_marlin.1.slot4.eight1_hare.1.m2a"
  )
  expect tab.texts(css(".finding[data-tone=off] :is(h3, .fix, small)")) == [
    "Marlin 70 is switched off",
    "Move Marlin 70 to PCIe 1",
    "The catch: Heron 4K is switched off by Gazelle 2 TB.",
  ]
  tab.click("Move Marlin 70 to PCIe 1")
  expect (part_in(tab, "slot1"), part_in(tab, "slot4")) == ("Marlin 70", "Heron 4K")
}

test "a move isn't offered if the part that it lets off the bench would overload the supply" {
  (supply, advice) = each(("spark", no_easy_move), ("dynamo", "Move Minnow 50 to PCIe 1"))
  tab = open_build("townhouse.mainland.{supply}_furnace.1.cpu_hare.1.m2a_minnow.1.slot3_marlin.1")
  expect tab.texts(css(".finding[data-tone=slow] :is(.fix, small)"))[0] == advice
}

test "a part with several flags is offered just the best of their moves" {
  tab = open_build("townhouse.continent.dynamo_marlin.1.slot1.eight1_minnow.1.slot3_hare.1.m2b")
  (move, cost) = ("Move Hare 1 TB to M.2 A", "The catch: Marlin 70 is slowed by Minnow 50.")
  expect tab.texts(css(".finding[data-tone=slow] > *")) == [
    "Marlin 70 is slowed from Gen 4 ×16 to Gen 4 ×8",
    "Minnow 50 is in PCIe 3, which cuts PCIe 1 to Gen 5 ×8.",
    "Hare 1 TB is in M.2 B, which cuts PCIe 1 to Gen 5 ×8.",
    move,
    cost,
    "Minnow 50 is slowed from Gen 4 ×8 to Gen 4 ×4",
    "Hare 1 TB is in M.2 B, which cuts PCIe 3 to Gen 5 ×4.",
    move,
    cost,
  ]
}

test "a card with two culprits is offered a free slot, or else a move of the worse culprit" {
  (more, advice) = each<(Text, List<Text>)>(
    ("", ["Move Heron 4K to PCIe 1"]),
    (
      "_marlin.1.slot1.eight1",
      ["Move Hare 1 TB to M.2 A", "The catch: Heron 4K is slowed by Lark Studio."],
    ),
  )
  tab = open_build("cottage.harbor.dynamo_heron.1.slot4_lark.1.slot3_hare.1.m2b{more}")
  notice: List<Text> = [
    "Heron 4K is switched off",
    "Hare 1 TB is in M.2 B, which switches off PCIe 4.",
    "Lark Studio is in PCIe 3, which cuts PCIe 4 to Gen 3 ×2.",
  ]
  expect tab.texts(css(".finding[data-tone=off] > *")) == notice + advice
}
