import test_tabs { css, open_tab }
import ../page_helpers { headlines, label_of, news, open_build, open_example, part_in }

with test_tabs

test "each place says what would come of it, and a cable can be moved to a live port" {
  tab = open_tab("/")
  tab.click(css("[data-seat=bay3]"))
  expect tab.texts(css(".place"))[..5] == [
    "SATA 1 It's here now.",
    "SATA 2 It is switched off by Gazelle 2 TB.",
    "SATA 3 Orca 80 covers SATA 3.",
    "SATA 4 It is back to full speed.",
    "Bay 1 Bay 1 is too small for it.",
  ]
  expect tab.is_disabled(css("[data-place=sata3]"))
  tab.click(css("[data-place=sata4]"))
  expect headlines(tab) == ["Ready to build"]
  expect (tab.count(css("[data-from=sata1]")), tab.count(css("[data-from=sata4]"))) == (0, 1)
}

test "the keyboard selects and removes, and a new part of the same name isn't selected" {
  tab = open_tab("/")
  tab.press_in(css("[data-seat=m2b]"), "enter")
  expect tab.texts(css(".inspector h2")) == ["Gazelle 2 TB"]
  tab.press("delete")
  expect part_in(tab, "m2b") == ""
  tab.click("Add Gazelle 2 TB")
  tab.press("delete")
  expect tab.count(css(".inspector")) == 0 and tab.count(css(".part")) == 9
}

test "a part on the bench says why, and is seated once its plug is free" {
  tab = open_example(:out_of_plugs)
  expect headlines(tab) == ["Granary 12 TB is waiting on the bench"]
  expect tab.texts(css(".finding > p"))
    == ["It needs 1 × drive plug, and none is free, because of Octopus 8 and Satchel 2 TB."]
  tab.click(css("[data-seat=slot4]"))
  tab.click(css(".inspector button", text: "Remove"))
  expect news(tab) == "Octopus 8 comes out. Granary 12 TB goes in Bay 2, on SATA 1."
}

test "a part's details tell of an overload, until there's enough power" {
  tab = open_build(
    "townhouse.mainland.spark_furnace.1.cpu_breeze.1.mount.fan1_ledger.1.a2_ledger.2.b2"
      + "_marlin.1.slot1.eight1_hare.1.m2a"
  )
  expect tab.texts(css(".power .figure")) == ["490 of 450 W"] and tab.count(css(".finding")) == 2
  warning = "It would switch off under load, since Spark 450 is overloaded."
  tab.press_in(css("[data-seat=cpu]"), "enter")
  expect tab.texts(css(".inspector > p"))
    == ["{warning} With enough power, it would be slowed from 5.6 GHz to 4.9 GHz."]
  tab.press_in(css("[data-seat=slot1]"), "enter")
  expect tab.texts(css(".inspector > p[data-tone=off]"))
    == ["{warning} With enough power, it would run at its full Gen 4 ×16."]
  tab.click(css("[role=tab]", text: "Power"))
  tab.click("Choose Dynamo 650")
  expect tab.texts(css(".inspector > p[data-tone=good]")) == ["It runs at its full Gen 4 ×16."]
}

test "in an overload, each kind of part still says how it would do, and the drawing keeps its colors" {
  tab = open_build(
    "townhouse.mainland.spark_furnace.1.cpu_gale.1.mount.fan1_ledger.1.a2_marlin.1.slot1.eight1"
      + "_hare.1.m2b_satchel.1.bay1.sata1.power1"
  )
  warning = "would switch off under load, since Spark 450 is overloaded."
  for (seat, name, rest) in [
    ("a2", "Ledger 16 GB, in Memory A2", "With enough power, it would run at its full 6000 MT/s"),
    ("bay1", "Satchel 2 TB, in Bay 1, on SATA 1", "Even with enough power, it is switched off"),
    ("mount", "Gale Twin, in Cooler mount", "With enough power, it would give 240 W of cooling"),
  ] {
    tab.press_in(css("[data-seat={seat}]"), "enter")
    expect tab.texts(css(".inspector > p[data-tone=off]")) == ["It {warning} {rest}."]
    expect label_of(tab, seat) == "{name}, {warning} {rest}"
  }

  expect tab.texts(css(".part[data-tone=off] .name")) == ["Satchel 2 TB"]
  tab.press("delete")
  tab.press_in(css("[data-seat=cpu]"), "enter")
  expect tab.texts(css(".inspector > p"))
    == ["It {warning} Even with enough power, it can't run until it has a cooler."]
}

test "a slowed part's details follow an overload of five watts, and its Undo" {
  tab = open_build(
    "townhouse.mainland.spark_blaze.1.cpu_marlin.1.slot1.eight1_minnow.1.slot3"
      + "_jotter.1.a1_jotter.2.a2_jotter.3.b1_jotter.4.b2"
  )
  expect tab.texts(css(".power .figure")) == ["450 of 450 W"]
  expect headlines(tab) == ["Minnow 50 is slowed from Gen 4 ×8 to Gen 4 ×4", "Not finished yet"]
  expect tab.texts(css(".forecast"))[0] == "It goes in M.2 A. Spark 450 is overloaded."
  tab.click("Add Hare 1 TB")
  tab.press_in(css("[data-seat=slot3]"), "enter")
  expect tab.texts(css(".inspector > p")) == [
    "It would switch off under load, since Spark 450 is overloaded. "
      + "With enough power, it would be slowed from Gen 4 ×8 to Gen 4 ×4.",
  ]
  tab.click("Undo")
  expect news(tab) == "Undone."
  expect tab.texts(css(".inspector > p")) == ["It is slowed from Gen 4 ×8 to Gen 4 ×4."]
}
