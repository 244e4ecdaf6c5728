// What the page does with memory sticks and their two channels.
import test_tabs { BrowserTab, css, open_tab }
import ./page_helpers {
  headlines, label_of, list_warnings, news, no_plan, offered_moves, open_build, open_example,
  part_in, plan_summary, remove_from, total_shown,
}

with test_tabs

const all_but_memory =
  "cottage.harbor.dynamo_blaze.1.cpu_breeze.1.mount.fan1_marlin.1.slot1.eight1_gazelle.1.m2a"

fn filled_slots(tab: BrowserTab) -> Text {
  ["a1", "a2", "b1", "b2"].filter(slot => part_in(tab, slot) != "").join(" ")
}

fn slowed(tab: BrowserTab) -> List<Text> { tab.texts(css(".finding[data-tone=slow] h3")) }
fn reasons(tab: BrowserTab) -> List<Text> { tab.texts(css(".finding[data-tone=slow] > p")) }

fn turns_with(stick: Str) -> Text {
  "{stick} shares a channel with it while the other channel is empty, so the two take turns."
}

fn add_two_jotters(tab: BrowserTab) {
  for label in ["Memory", "Add Jotter 8 GB", "Add Jotter 8 GB"] { tab.click(label) }
}

test "two new sticks get a channel each, and the build is ready" {
  tab = open_build(all_but_memory)
  add_two_jotters(tab)
  expect (part_in(tab, "b2"), part_in(tab, "a2")) == ("Jotter 8 GB", "Jotter 8 GB #2")
  expect headlines(tab) == ["Ready to build"]
  expect total_shown(tab) == "$1,237"
}

test "two new sticks get a channel each on the full-size boards too" {
  tab = open_build(each("townhouse.mainland.dynamo", "townhouse.continent.dynamo"))
  add_two_jotters(tab)
  expect filled_slots(tab) == "a2 b2"
}

test "two sticks put on one channel by hand are flagged everywhere, and either move mends it" {
  tab = open_build("{all_but_memory}_jotter.1.b2_jotter.2.a2")
  tab.click(css("[data-seat=a2]"))
  expect tab.texts(css("[data-place=b1]"))
    == ["Memory B1 It is slowed by Jotter 8 GB. Jotter 8 GB is slowed by Jotter 8 GB #2."]
  tab.click(css("[data-place=b1]"))
  expect headlines(tab) == [
    "Jotter 8 GB is slowed from 4800 MT/s to 2400 MT/s",
    "Jotter 8 GB #2 is slowed from 4800 MT/s to 2400 MT/s",
  ]
  expect reasons(tab) == [turns_with("Jotter 8 GB #2"), turns_with("Jotter 8 GB")]
  expect tab.texts(css(".tag text")) == ["50%", "50%"]
  expect list_warnings(tab) == [
    "Memory B1: It is slowed from 4800 MT/s to 2400 MT/s. {turns_with("Jotter 8 GB")}",
    "Memory B2: It is slowed from 4800 MT/s to 2400 MT/s. {turns_with("Jotter 8 GB #2")}",
  ]
  tab.click(each("Move Jotter 8 GB to Memory A1", "Move Jotter 8 GB #2 to Memory A1"))
  expect headlines(tab) == ["Ready to build"]
}

test "a link's two sticks stay on their one channel, and each names the other once" {
  tab = open_tab("/?build=cottage.harbor.dynamo_ledger.1.a1_ledger.2.a2")
  expect filled_slots(tab) == "a1 a2"
  expect slowed(tab) == [
    "Ledger 16 GB is slowed from 6000 MT/s to 3000 MT/s",
    "Ledger 16 GB #2 is slowed from 6000 MT/s to 3000 MT/s",
  ]
  expect reasons(tab) == [turns_with("Ledger 16 GB #2"), turns_with("Ledger 16 GB")]
  expect tab.count(css(".blame")) == 2
  expect list_warnings(tab) == [
    "Memory A1: It is slowed from 6000 MT/s to 3000 MT/s. {turns_with("Ledger 16 GB #2")}",
    "Memory A2: It is slowed from 6000 MT/s to 3000 MT/s. {turns_with("Ledger 16 GB")}",
  ]
}

test "two sticks on channel A are offered a slot on B, and not each other's" {
  tab = open_build("cottage.harbor.dynamo_ledger.1.a1_ledger.2.a2")
  expect offered_moves(tab)
    == ["Move Ledger 16 GB to Memory B1", "Move Ledger 16 GB #2 to Memory B1"]
}

test "a third stick takes the empty channel, which leaves the first two the board's limit" {
  tab = open_build("cottage.harbor.dynamo_ledger.1.a1_ledger.2.a2")
  tab.click("Memory")
  tab.click("Add Ledger 16 GB")
  expect label_of(tab, "b2") == "Ledger 16 GB #3, in Memory B2, runs at its full 6000 MT/s"
  expect slowed(tab) == [
    "Ledger 16 GB is slowed from 6000 MT/s to 4800 MT/s",
    "Ledger 16 GB #2 is slowed from 6000 MT/s to 4800 MT/s",
  ]
  expect reasons(tab) == [
    "Ledger 16 GB #2 is in Memory A2, which cuts Memory A1 to 4800 MT/s.",
    "Ledger 16 GB is in Memory A1, which cuts Memory A2 to 4800 MT/s.",
  ]
}

test "emptying a channel flags the two sticks on the other, until one of them goes too" {
  tab = open_build("cottage.harbor.dynamo_jotter.1.b2_jotter.2.a2_jotter.3.b1_jotter.4.a1")
  expect slowed(tab) == []
  remove_from(tab, "a1")
  expect slowed(tab) == []
  remove_from(tab, "a2")
  expect slowed(tab) == [
    "Jotter 8 GB is slowed from 4800 MT/s to 2400 MT/s",
    "Jotter 8 GB #3 is slowed from 4800 MT/s to 2400 MT/s",
  ]
  expect news(tab)
    == "Jotter 8 GB #2 comes out. Jotter 8 GB is slowed by Jotter 8 GB #3. "
      + "Jotter 8 GB #3 is slowed by Jotter 8 GB."
  remove_from(tab, "b1")
  expect filled_slots(tab) == "b2" and slowed(tab) == []
}

test "a new board gives two sticks a channel each" {
  tab = open_build("cottage.islet.dynamo")
  add_two_jotters(tab)
  tab.click("Boards")
  tab.click("Choose Harbor Micro")
  expect filled_slots(tab) == "a2 b2" and slowed(tab) == []
}

test "a stick that a cooler pushes aside keeps a channel to itself" {
  tab = open_build("townhouse.mainland.dynamo_jotter.1.a1_jotter.2.b2")
  tab.click("Coolers")
  tab.click("Choose Gale Twin")
  expect (part_in(tab, "a2"), part_in(tab, "b2")) == ("Jotter 8 GB", "Jotter 8 GB #2")
}

test "two models on one channel both run at half the speed of the slower" {
  tab = open_build("townhouse.continent.dynamo_jotter.1.a2_almanac.1.b2")
  tab.click(css("[data-seat=a2]"))
  tab.click(css("[data-place=b1]"))
  expect slowed(tab) == [
    "Almanac 32 GB is slowed from 6400 MT/s to 2400 MT/s",
    "Jotter 8 GB is slowed from 4800 MT/s to 2400 MT/s",
  ]
  expect reasons(tab) == [turns_with("Jotter 8 GB"), turns_with("Almanac 32 GB")]
}

fn held_by(stick: Str, rate: Int) -> Text {
  "{stick} is a slower stick, which holds it to {rate} MT/s."
}

test "a slower stick holds back a faster one, in the forecast, the checkup and the list" {
  tab = open_example(:sensible)
  remove_from(tab, "b2")
  tab.click("Memory")
  expect tab.texts(css(".forecast"))[0]
    == "It goes in Memory B2. Ledger 16 GB is slowed by Jotter 8 GB."
  tab.click("Add Jotter 8 GB")
  expect tab.texts(css(".finding h3, .fix"))
    == ["Ledger 16 GB is slowed from 6000 MT/s to 4800 MT/s"]
  expect reasons(tab) == [held_by("Jotter 8 GB", 4800)]
  expect label_of(tab, "b2") == "Jotter 8 GB, in Memory B2, runs at its full 4800 MT/s"
  expect list_warnings(tab)
    == ["It is slowed from 6000 MT/s to 4800 MT/s. {held_by("Jotter 8 GB", 4800)}"]
  expect tab.texts(css("tr:has(em) .entry b")) == ["Ledger 16 GB"]
  expect total_shown(tab) == "$1,299"
  tab.click("Make it work")
  expect tab.count(css(".plan")) == 0
  expect plan_summary(tab)
    == "{no_plan} Leaving out any one of these would be enough: Jotter 8 GB and Ledger 16 GB."
}

test "a slower stick on the same channel is named once, for the lower of its two limits" {
  tab = open_build("townhouse.continent.dynamo_almanac.1.a1_ledger.1.a2_ledger.2.b2")
  expect slowed(tab) == [
    "Almanac 32 GB is slowed from 6400 MT/s to 5600 MT/s",
    "Ledger 16 GB is slowed from 6000 MT/s to 5600 MT/s",
  ]
  expect reasons(tab) == [
    "Ledger 16 GB is in Memory A2, which cuts Memory A1 to 5600 MT/s.",
    held_by("Ledger 16 GB #2", 6000),
    "Almanac 32 GB is in Memory A1, which cuts Memory A2 to 5600 MT/s.",
  ]
  expect label_of(tab, "b2") == "Ledger 16 GB #2, in Memory B2, runs at its full 6000 MT/s"
  tab.click("Make it work")
  expect tab.count(css(".plan")) == 0
  expect plan_summary(tab) == "{no_plan} Leaving out one Almanac 32 GB would be enough."
}

test "two models that take turns are each offered the empty channel, where the slower sets the pace" {
  tab = open_build("cottage.harbor.spark_jotter.1.a1_almanac.1.a2")
  expect slowed(tab) == [
    "Jotter 8 GB is slowed from 4800 MT/s to 2400 MT/s",
    "Almanac 32 GB is slowed from 6400 MT/s to 2400 MT/s",
  ]
  expect reasons(tab) == [turns_with("Almanac 32 GB"), turns_with("Jotter 8 GB")]
  expect offered_moves(tab) == ["Move Jotter 8 GB to Memory B1", "Move Almanac 32 GB to Memory B1"]
  tab.click("Move Almanac 32 GB to Memory B1")
  expect slowed(tab) == ["Almanac 32 GB is slowed from 6400 MT/s to 4800 MT/s"]
  expect reasons(tab) == [held_by("Jotter 8 GB", 4800)]
}

test "a third stick shares the slower one's channel, and so needs no move" {
  tab = open_build("cottage.harbor.dynamo_jotter.1.a2_ledger.1.b2")
  tab.click("Memory")
  tab.click("Add Ledger 16 GB")
  expect part_in(tab, "a1") == "Ledger 16 GB #2" and tab.count(css(".fix")) == 0
  expect reasons(tab) == [held_by("Jotter 8 GB", 4800), held_by("Jotter 8 GB", 4800)]
}

test "among three models, a stick is told first of its channel, and then of each slower stick" {
  tab = open_build("townhouse.continent.dynamo_almanac.1.a1_ledger.1.a2_jotter.1.b1_almanac.2.b2")
  expect tab.texts(css(".finding[data-tone=slow] > :is(h3, p)")) == [
    "Almanac 32 GB is slowed from 6400 MT/s to 4800 MT/s",
    "Ledger 16 GB is in Memory A2, which cuts Memory A1 to 5600 MT/s.",
    held_by("Jotter 8 GB", 4800),
    "Ledger 16 GB is slowed from 6000 MT/s to 4800 MT/s",
    "Almanac 32 GB is in Memory A1, which cuts Memory A2 to 5600 MT/s.",
    held_by("Jotter 8 GB", 4800),
    "Almanac 32 GB #2 is slowed from 6400 MT/s to 4800 MT/s",
    held_by("Ledger 16 GB", 6000),
    held_by("Jotter 8 GB", 4800),
  ]
  expect offered_moves(tab) == []
  tab.click("Make it work")
  expect tab.count(css(".plan")) == 0
  expect plan_summary(tab) == "{no_plan} Leaving out one part isn't enough."
}
