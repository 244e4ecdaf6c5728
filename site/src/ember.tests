// An Ember on a Continent Pro has eight lanes for PCIe 1, PCIe 3 and M.2 B between them.
import test_tabs { BrowserTab, css, open_tab }
import ./page_helpers {
  headlines, label_of, list_warnings, news, offered_moves, open_build, part_in,
}

with test_tabs

const base = "townhouse.continent.turbine_ember.1.cpu_breeze.1.mount.fan1_ledger.1.a2_ledger.2.b2"
  + "_hare.1.m2a"

fn headlines_and_blames(tab: BrowserTab) -> List<Text> {
  tab.texts(css(".finding h3, .finding > p:has(b)"))
}

// What the lane map says has become of a socket, and then any small print.
fn map_row(tab: BrowserTab, socket: Str) -> List<Text> {
  tab.texts(css("[data-lanes={socket}] :is(.holder, .small-print)"))
}

test "two cards have four lanes each, until a larger processor is chosen" {
  tab = open_build("{base}_minnow.1.slot1_minnow.2.slot3")
  expect headlines_and_blames(tab) == [
    "Minnow 50 is slowed from Gen 4 ×8 to Gen 4 ×4",
    "Ember 6G feeds PCIe 1, and can only give it Gen 4 ×4.",
    "Minnow 50 #2 is in PCIe 3, which cuts PCIe 1 to Gen 4 ×4.",
    "Minnow 50 #2 is slowed from Gen 4 ×8 to Gen 4 ×4",
    "Ember 6G feeds PCIe 3, and can only give it Gen 4 ×4.",
    "Minnow 50 is in PCIe 1, which cuts PCIe 3 to Gen 4 ×4.",
  ]
  expect list_warnings(tab) == [
    "PCIe 1: It is slowed from Gen 4 ×8 to Gen 4 ×4. "
      + "Ember 6G feeds PCIe 1, and can only give it Gen 4 ×4. "
      + "Minnow 50 #2 is in PCIe 3, which cuts PCIe 1 to Gen 4 ×4.",
    "PCIe 3: It is slowed from Gen 4 ×8 to Gen 4 ×4. "
      + "Ember 6G feeds PCIe 3, and can only give it Gen 4 ×4. "
      + "Minnow 50 is in PCIe 1, which cuts PCIe 3 to Gen 4 ×4.",
  ]
  tab.click("CPUs")
  tab.click("Choose Blaze 8")
  expect tab.texts(css(".news [data-tone=good]"))
    == ["Minnow 50 is back to full speed.", "Minnow 50 #2 is back to full speed."]
  expect headlines_and_blames(tab) == ["Ready to build"]
}

test "with all three filled, each part that's short of lanes names the Ember and the other two" {
  tab = open_build("{base}_minnow.1.slot1_heron.1.slot3_gazelle.1.m2b")
  expect headlines_and_blames(tab) == [
    "Minnow 50 is slowed from Gen 4 ×8 to Gen 4 ×4",
    "Ember 6G feeds PCIe 1, and can only give it Gen 4 ×4.",
    "Heron 4K is in PCIe 3, which cuts PCIe 1 to Gen 4 ×4.",
    "Gazelle 2 TB is in M.2 B, which cuts PCIe 1 to Gen 4 ×4.",
    "Heron 4K is slowed from Gen 3 ×4 to Gen 3 ×2",
    "Ember 6G feeds PCIe 3, and can only give it Gen 4 ×2.",
    "Minnow 50 is in PCIe 1, which cuts PCIe 3 to Gen 4 ×2.",
    "Gazelle 2 TB is in M.2 B, which cuts PCIe 3 to Gen 4 ×2.",
    "Gazelle 2 TB is slowed from Gen 4 ×4 to Gen 4 ×2",
    "Ember 6G feeds M.2 B, and can only give it Gen 4 ×2.",
    "Minnow 50 is in PCIe 1, which cuts M.2 B to Gen 4 ×2.",
    "Heron 4K is in PCIe 3, which cuts M.2 B to Gen 4 ×2.",
  ]
}

test "a card that needs one lane fills its socket all the same, and has no flag" {
  tab = open_build("{base}_minnow.1.slot1_pigeon.1.slot3_gazelle.1.m2b")
  expect headlines(tab) == [
    "Minnow 50 is slowed from Gen 4 ×8 to Gen 4 ×4",
    "Gazelle 2 TB is slowed from Gen 4 ×4 to Gen 4 ×2",
  ]
}

test "a drive that has all of its lanes, but of an older generation, names only the Ember" {
  expect headlines_and_blames(open_build("{base}_marlin.1.slot1.eight1_cheetah.1.m2b")) == [
    "Marlin 70 is slowed from Gen 4 ×16 to Gen 4 ×4",
    "Ember 6G feeds PCIe 1, and can only give it Gen 4 ×4.",
    "Cheetah 4 TB is in M.2 B, which cuts PCIe 1 to Gen 4 ×4.",
    "Cheetah 4 TB is slowed from Gen 5 ×4 to Gen 4 ×4",
    "Ember 6G feeds M.2 B, and can only give it Gen 4 ×4.",
  ]
}

test "with PCIe 1 empty, only the board's own share applies" {
  expect headlines_and_blames(open_build("{base}_minnow.1.slot3_gazelle.1.m2b")) == [
    "Minnow 50 is slowed from Gen 4 ×8 to Gen 4 ×4",
    "Gazelle 2 TB is in M.2 B, which cuts PCIe 3 to Gen 5 ×4.",
  ]
}

test "a lone card has all eight lanes, and the map tells what a second part would cost" {
  tab = open_build("{base}_minnow.1.slot1")
  expect headlines_and_blames(tab) == ["Ready to build"]
  expect label_of(tab, "slot1") == "Minnow 50, in PCIe 1, runs at its full Gen 4 ×8"
  expect map_row(tab, "slot3") == [
    "Empty, cut to ×4 by Ember 6G and Minnow 50",
    "Filling it cuts PCIe 1 to Gen 4 ×4 and cuts M.2 B to Gen 4 ×2.",
  ]
  expect tab.count(css("[data-lanes=slot3] .lost")) == 4
  expect map_row(tab, "m2b")
    == ["Empty", "Filling it cuts PCIe 1 to Gen 4 ×4 and cuts PCIe 3 to Gen 4 ×2."]
}

test "a new drive keeps out of the split, and a card that can't is forecast to slow both" {
  tab = open_build("{base}_minnow.1.slot1")
  tab.click("Add Gazelle 2 TB")
  expect part_in(tab, "m2c") == "Gazelle 2 TB" and headlines_and_blames(tab) == ["Ready to build"]
  tab.click("Graphics")
  expect tab.texts(css(".forecast"))[0]
    == "It goes in PCIe 3. It is slowed by Ember 6G and Minnow 50. "
      + "Minnow 50 is slowed by Ember 6G and Minnow 50 #2."
}

test "on a change of board, cards keep out of the split if there's room" {
  tab = open_build("lighthouse.mainland.turbine_ember.1.cpu_minnow.1.slot1_minnow.2.slot3")
  tab.click("Boards")
  tab.click("Choose Continent Pro")
  expect part_in(tab, "slot1") == "Minnow 50" and part_in(tab, "slot4") == "Minnow 50 #2"
}

test "a link opens with its split, and the checkup offers the free socket that mends it" {
  tab = open_tab("/?build={base}_minnow.1.slot1_gazelle.1.m2b")
  expect part_in(tab, "slot1") == "Minnow 50" and part_in(tab, "m2b") == "Gazelle 2 TB"
  expect headlines_and_blames(tab) == [
    "Minnow 50 is slowed from Gen 4 ×8 to Gen 4 ×4",
    "Ember 6G feeds PCIe 1, and can only give it Gen 4 ×4.",
    "Gazelle 2 TB is in M.2 B, which cuts PCIe 1 to Gen 4 ×4.",
  ]
  expect offered_moves(tab) == ["Move Gazelle 2 TB to M.2 C"]
  tab.click("Move Gazelle 2 TB to M.2 C")
  expect headlines_and_blames(tab) == ["Ready to build"]
}

test "a culprit is offered an empty slot, before the card is offered the culprit's" {
  tab = open_build("{base}_minnow.1.slot1_pigeon.1.slot3")
  expect offered_moves(tab) == ["Move Pigeon 7 to PCIe 2"]
}

test "a card isn't offered a move out of a split that makes nothing faster" {
  tab = open_build("{base}_minnow.1.slot1_gazelle.1.m2b_hare.2.m2c")
  expect tab.texts(css(".finding h3, .fix")) == ["Minnow 50 is slowed from Gen 4 ×8 to Gen 4 ×4"]
}

test "a culprit in a split isn't named again for having the faster slot" {
  expect headlines_and_blames(open_build("{base}_pigeon.1.slot1_marlin.1.slot3.eight1")) == [
    "Marlin 70 is slowed from Gen 4 ×16 to Gen 4 ×4",
    "Continent Pro only wires PCIe 3 for Gen 5 ×8.",
    "Ember 6G feeds PCIe 3, and can only give it Gen 4 ×4.",
    "Pigeon 7 is in PCIe 1, which cuts PCIe 3 to Gen 4 ×4.",
  ]
}

test "two culprits that change places aren't said to slow a part afresh" {
  tab = open_build("{base}_pigeon.1.slot1_lark.1.slot3_lark.2.slot2_lark.3.slot4_gazelle.1.m2b")
  tab.press_in(css("[data-seat=slot1]"), "enter")
  tab.press_in(css("[data-place=slot3]"), "enter")
  expect news(tab) == "Pigeon 7 moves to PCIe 3. Lark Studio moves to PCIe 1."
}

test "an Ember gives M.2 A four lanes, on any board" {
  board = each("mainland", "continent")
  expect headlines_and_blames(open_build("townhouse.{board}.dynamo_ember.1.cpu_cheetah.1.m2a")) == [
    "Cheetah 4 TB is slowed from Gen 5 ×4 to Gen 4 ×4",
    "Ember 6G feeds M.2 A, and can only give it Gen 4 ×4.",
    "Not finished yet",
  ]
}

test "with PCIe 1 empty, the map tells of the split that filling it would bring" {
  tab = open_build("townhouse.continent.turbine_ember.1.cpu_heron.1.slot3_gazelle.1.m2b")
  expect headlines(tab) == ["Not finished yet"]
  expect map_row(tab, "slot1") == [
    "Empty, cut to ×4 by Ember 6G, Heron 4K and Gazelle 2 TB",
    "Filling it cuts PCIe 3 to Gen 4 ×2 and cuts M.2 B to Gen 4 ×2.",
  ]
  expect map_row(tab, "slot3") == ["Heron 4K, cut to ×4 by Gazelle 2 TB"]
  expect map_row(tab, "m2b") == ["Gazelle 2 TB", "Filling it cuts PCIe 3 to Gen 4 ×4."]
}
