import test_tabs { css, open_tab }
import ../page_helpers { headlines, news, open_build, open_example, part_in }

with test_tabs

test "an offer warns of what it will do, and then does just that" {
  tab = open_example(:sensible)
  expect tab.texts(css(".forecast"))[0]
    == "It goes in M.2 B. Pigeon 7 is switched off by Hare 1 TB."
  tab.click("Add Hare 1 TB")
  expect news(tab) == "Hare 1 TB goes in M.2 B. Pigeon 7 is switched off by Hare 1 TB."
  expect part_in(tab, "m2b") == "Hare 1 TB"
  expect headlines(tab) == ["Pigeon 7 is switched off"]
}

test "a second processor replaces the first, and choosing it twice is one step" {
  tab = open_tab("/")
  tab.click("CPUs")
  tab.click("Choose Furnace 16")
  expect part_in(tab, "cpu") == "Furnace 16" and tab.is_disabled("Chosen Furnace 16")
  tab.press("enter")
  tab.click("Undo")
  expect part_in(tab, "cpu") == "Blaze 8" and tab.is_disabled("Undo")
}

test "a board that's too large brings a larger case" {
  tab = open_build("thimble.islet.spark")
  tab.click("Boards")
  expect tab.texts(css(".offer:nth-child(2) .specs span"))
    == ["medium board", "4 PCIe slots", "2 M.2 sockets", "4 SATA ports", "4 memory slots"]
  tab.click("Choose Harbor Micro")
  expect news(tab) == "The case changes to Cottage. The board changes to Harbor Micro."
}

test "a full build says why it takes no more" {
  tab = open_build("thimble.islet.spark" + List.filled_by(30, i => "_orca.{i + 1}").join(""))
  expect tab.is_disabled("Add Hare 1 TB")
  expect tab.texts(css(".forecast"))[0] == "A build holds 30 parts at most."
}

test "a graphics card can be swapped in, and says why it couldn't be added as well" {
  tab = open_example(:giant_card)
  tab.click("Graphics")
  expect tab.texts(css(".forecast"))[0] == "It goes in PCIe 1. Leviathan 90 comes out."
  expect tab.has_text(css(".offer:last-child"), "It needs 1 × 16-pin plug, and none is free")
  tab.click("Swap in Minnow 50")
  expect part_in(tab, "slot1") == "Minnow 50" and tab.count(css(".part")) == 9
}

test "pointing at an offer outlines where it would go" {
  tab = open_tab("/")
  tab.hover("Add Hare 1 TB")
  expect tab.count(css(".outline")) == 1 and tab.attribute(css(".outline"), "y") == "216"
  tab.hover("Cases")
  expect tab.count(css(".outline")) == 0
}

test "a cooler that doesn't fit isn't said to bring the processor back to full speed" {
  tab = open_example(:small_and_hot)
  tab.click("Coolers")
  expect tab.texts(css(".forecast"))[2]
    == "It can't be seated, and waits on the bench. It's too tall for the Thimble case. "
      + "Furnace 16 is left with no cooler. Puff 80 comes out."
  tab.click("Choose Gale Twin")
  tab.click(css("[data-seat=cpu]"))
  expect tab.texts(css(".inspector > p")) == [
    "It would switch off under load, since Spark 450 is overloaded. "
      + "Even with enough power, it can't run until it has a cooler.",
  ]
  tab.click(css("[role=tab]", text: "Power"))
  tab.click("Choose Dynamo 650")
  expect tab.texts(css(".inspector > p")) == ["It can't run until it has a cooler."]
}

test "the processors' shelf says that M.2 A has lanes of its own" {
  tab = open_tab("/")
  tab.click("CPUs")
  expect tab.has_text(
    css(".advice"),
    "On every board, M.2 A has four lanes of its own, apart from those stated here.",
  )
}

test "a new supply leaves a card its slot, and the one on the bench is offered it with the catch" {
  tab = open_build(
    "cottage.harbor.spark_blaze.1.cpu_breeze.1.mount.fan1_ledger.1.a2_hare.1.m2a_hare.2.m2b"
      + "_minnow.1.slot1"
  )
  for label in ["Graphics", "Add Orca 80", "Power", "Choose Turbine 850"] { tab.click(label) }
  expect part_in(tab, "slot1") == "Minnow 50"
  expect tab.texts(css(".finding :is(h3, .fix, small)")) == [
    "Orca 80 is waiting on the bench",
    "Move Orca 80 to PCIe 1",
    "The catch: Minnow 50 is switched off by Hare 1 TB #2.",
  ]
}

test "a new case moves nothing for a card on the bench" {
  tab = open_build("townhouse.harbor.turbine_heron.1.slot1_lark.1.slot4_heron.2")
  for label in ["Cases", "Choose Lighthouse"] { tab.click(label) }
  expect tab.stored(:local, "build")
    == "lighthouse.harbor.turbine_heron.1.slot1_lark.1.slot4_heron.2"
}

test "a new supply seats a part from the bench that only lacked a plug" {
  tab = open_example(:out_of_plugs)
  for label in ["Power", "Choose Dynamo 650"] { tab.click(label) }
  expect part_in(tab, "bay2") == "Granary 12 TB"
}

test "new parts leave the better sockets for later ones, and choose afresh on a new board" {
  tab = open_build("townhouse.mainland.dynamo")
  for label in [
    "Cards", "Add Pigeon 7", "Add Courier 10G", "Add Lark Studio", "Drives", "Add Hare 1 TB",
    "Add Satchel 2 TB", "Add Granary 12 TB",
  ] {
    tab.click(label)
  }

  expect tab.stored(:local, "build")
    == "townhouse.mainland.dynamo_pigeon.1.slot4_courier.1.slot3_lark.1.slot2_hare.1.m2a"
      + "_satchel.1.bay1.sata3.power1_granary.1.bay3.sata4.power2"
  for label in ["Boards", "Choose Continent Pro"] { tab.click(label) }
  expect tab.stored(:local, "build")
    == "townhouse.continent.dynamo_courier.1.slot4_hare.1.m2a_pigeon.1.slot2_lark.1.slot3"
      + "_satchel.1.bay1.sata1.power1_granary.1.bay3.sata2.power2"
  expect headlines(tab) == ["Not finished yet"]
}
