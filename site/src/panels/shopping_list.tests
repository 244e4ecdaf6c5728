import test_tabs { BrowserTab, css, open_tab }
import ../page_helpers { list_warnings, open_build, open_example, remove_from, total_shown }

with test_tabs

fn rows(tab: BrowserTab) -> List<Text> {
  (titles, places) = (tab.texts(css(".entry b")), tab.texts(css(".entry[data-field=place] span")))
  prices = tab.texts(css(".entry[data-field=price]"))
  List.filled_by(titles.size, i => "{titles[i]} | {places[i]} | {prices[i]}")
}

fn cables(tab: BrowserTab) -> List<Text> { tab.texts(css(".entry[data-field=cables] span")) }

// The first is the text's heading, so an entry's index is its line's number.
fn copied_entries(tab: BrowserTab) -> List<Text> {
  tab.click("Copy")
  text = tab.copied() else panic("nothing was copied")
  text.split_text("\n\n").list().map(entry => "{entry}")
}

test "the list has each part with its place, its cables, its flags and its price" {
  tab = open_tab("/")
  expect rows(tab) == [
    "Townhouse | Your desk | $95",
    "Turbine 850 | The floor of the case | $129",
    "Mainland Plus | The side of the case | $199",
    "Blaze 8 | CPU socket | $299",
    "2 × Ledger 16 GB | Memory A2 and Memory B2 | $98 ($49 each)",
    "Brook 240 | Roof mount | $109",
    "Cheetah 4 TB | M.2 A | $379",
    "Gazelle 2 TB | M.2 B | $129",
    "Granary 12 TB | Bay 3 | $209",
    "SATA data cable | SATA 1 to Bay 3 | $4",
    "Orca 80 | PCIe 1 | $899",
    "Pigeon 7 | PCIe 4 | $35",
  ]
  expect cables(tab) == [
    "Power from 24-pin plug", "Power from CPU plug", "Hoses to its pump, on the processor",
    "Pump lead to Fan 1", "Fan lead to Fan 2", "Data from SATA 1", "Power from Drive plug 1",
    "Power from 8-pin plug 1", "Power from 8-pin plug 2", "Power from 8-pin plug 3",
  ]
  expect list_warnings(tab)
    == ["It is switched off. Gazelle 2 TB is in M.2 B, which switches off SATA 1."]
  expect tab.texts(css(".total b, .toolbar b")) == ["$2,584", "$2,584"]
}

test "a part on the bench is listed, but isn't in the total" {
  tab = open_example(:out_of_plugs)
  expect tab.texts(css(".entry[data-field=price]")).last() == "not counted"
  expect total_shown(tab) == "${59 + 109 + 49 + 139 + 25 + 2 * 22 + 55 + 45 + 99 + 4}"
}

test "the longest list shows all of its rows" {
  tab = open_build("thimble.islet.spark" + List.filled_by(30, i => "_orca.{i + 1}").join(""))
  expect tab.count(css(".entry b")) == 33
}

test "the list can be copied or downloaded as text" {
  tab = open_build("cottage.harbor.spark_marlin.1.slot4.eight1_furnace.1.cpu")
  tab.click("Copy")
  expect tab.copied() == """
    Shopping list

    Cottage (case): $59
      Where: Your desk

    Spark 450 (power supply): $49
      Where: The floor of the case
      Warning: It would switch off under load, since the parts draw 470 W.

    Harbor Micro (main board): $109
      Where: The side of the case
      Power from 24-pin plug
      Power from CPU plug

    Furnace 16 (processor): $579
      Where: CPU socket

    Marlin 70 (graphics card): $479
      Where: PCIe 4
      Power from 8-pin plug 1
      Warning: It is slowed from Gen 4 ×16 to Gen 3 ×4. Harbor Micro only wires PCIe 4 for Gen 3 ×4.

    Total: $1,275
    It still needs a cooler, memory and a drive.

    """
  tab.click("Download")
  expect tab.downloads() is [file] and file.text() == tab.copied()
}

test "two sticks of one model share a line, on the page and in the text" {
  tab = open_example(:sensible)
  expect rows(tab) == [
    "Cottage | Your desk | $59",
    "Dynamo 650 | The floor of the case | $79",
    "Harbor Micro | The side of the case | $109",
    "Blaze 8 | CPU socket | $299",
    "2 × Ledger 16 GB | Memory A2 and Memory B2 | $98 ($49 each)",
    "Breeze Tower | Cooler mount | $39",
    "Gazelle 2 TB | M.2 A | $129",
    "Marlin 70 | PCIe 1 | $479",
    "Pigeon 7 | PCIe 4 | $35",
  ]
  expect total_shown(tab) == "$1,326"
  expect copied_entries(tab)[5]
    == "2 × Ledger 16 GB (memory stick): $98 ($49 each)\n  Where: Memory A2 and Memory B2"
}

test "a count follows a removal and its Undo" {
  tab = open_build("cottage.harbor.spark_jotter.1.b2_jotter.2.a2_jotter.3.a1_jotter.4.b1")
  four = "4 × Jotter 8 GB | Memory A1, Memory A2, Memory B1 and Memory B2 | $88 ($22 each)"
  expect rows(tab)[3..] == [four] and total_shown(tab) == "$305"
  remove_from(tab, "a1")
  expect rows(tab)[3..] == ["3 × Jotter 8 GB | Memory A2, Memory B1 and Memory B2 | $66 ($22 each)"]
  expect total_shown(tab) == "$283"
  tab.click("Undo")
  expect rows(tab)[3..] == [four] and total_shown(tab) == "$305"
}

test "a shared line goes by the order of the sockets, and the last part left keeps its own name" {
  tab = open_build("townhouse.mainland.dynamo_octopus.1.slot5.power1_octopus.2.slot3.power2")
  expect rows(tab)[3..] == ["2 × Octopus 8 | PCIe 3 and PCIe 5 | $90 ($45 each)"]
  expect cables(tab)[2..] == ["PCIe 3: Power from Drive plug 2", "PCIe 5: Power from Drive plug 1"]
  expect total_shown(tab) == "$463"
  remove_from(tab, "slot5")
  expect rows(tab)[3..] == ["Octopus 8 #2 | PCIe 3 | $45"]
  expect cables(tab)[2..] == ["Power from Drive plug 2"]
}

test "a part on the bench keeps its own line, and isn't in its model's count" {
  tab = open_build("thimble.islet.spark_ledger.1_ledger.2.a1_ledger.3.b1_ledger.4")
  expect rows(tab)[3..] == [
    "2 × Ledger 16 GB | Memory A1 and Memory B1 | $98 ($49 each)",
    "Ledger 16 GB | Nowhere yet, so don't buy it | not counted",
    "Ledger 16 GB #4 | Nowhere yet, so don't buy it | not counted",
  ]
  expect total_shown(tab) == "${89 + 169 + 49 + 98}"
}

test "a shared line warns of just the parts that are flagged, each by its socket" {
  tab = open_build("townhouse.continent.dynamo_ledger.1.a1_ledger.2.b1_ledger.3.b2")
  slowed = "It is slowed from 6000 MT/s to 5600 MT/s."
  warnings = [
    "Memory B1: {slowed} Ledger 16 GB #3 is in Memory B2, which cuts Memory B1 to 5600 MT/s.",
    "Memory B2: {slowed} Ledger 16 GB #2 is in Memory B1, which cuts Memory B2 to 5600 MT/s.",
  ]
  expect list_warnings(tab) == warnings
  expect copied_entries(tab)[4].lines() == [
    "3 × Ledger 16 GB (memory stick): $147 ($49 each)",
    "  Where: Memory A1, Memory B1 and Memory B2",
    "  Warning: {warnings[0]}",
    "  Warning: {warnings[1]}",
  ]
}

const five_drives = "townhouse.mainland.turbine_hare.1.m2a"
  + "_granary.1.bay5.sata2.power4_satchel.1.bay4.sata4.power3"
  + "_granary.2.bay3.sata1.power2_satchel.2.bay1.sata3.power1"

test "SATA cables share a line after the last drive's, whichever models they serve" {
  tab = open_build(five_drives)
  runs = "SATA 3 to Bay 1, SATA 1 to Bay 3, SATA 4 to Bay 4 and SATA 2 to Bay 5"
  expect rows(tab)[3..] == [
    "Hare 1 TB | M.2 A | $55",
    "2 × Satchel 2 TB | Bay 1 and Bay 4 | $198 ($99 each)",
    "2 × Granary 12 TB | Bay 3 and Bay 5 | $418 ($209 each)",
    "4 × SATA data cable | {runs} | $16 ($4 each)",
  ]
  expect cables(tab)[2..] == [
    "Bay 1: Data from SATA 3", "Bay 1: Power from Drive plug 1",
    "Bay 4: Data from SATA 4", "Bay 4: Power from Drive plug 3",
    "Bay 3: Data from SATA 1", "Bay 3: Power from Drive plug 2",
    "Bay 5: Data from SATA 2", "Bay 5: Power from Drive plug 4",
  ]
  expect total_shown(tab) == "$1,110"
  expect copied_entries(tab)[7].lines()
    == ["4 × SATA data cable (for the drives in bays): $16 ($4 each)", "  Where: {runs}"]
}

test "a lone SATA cable names its drive, until a plan seats a second" {
  tab = open_example(:out_of_plugs)
  expect rows(tab)[4] == "2 × Jotter 8 GB | Memory A2 and Memory B2 | $44 ($22 each)"
  expect copied_entries(tab)[9].lines()
    == ["SATA data cable (for Satchel 2 TB): $4", "  Where: SATA 3 to Bay 1"]
  expect total_shown(tab) == "$628"
  tab.click("Make it work")
  tab.click("Use this plan")
  expect tab.texts(css(".entry b"))[7..]
    == ["Satchel 2 TB", "Granary 12 TB", "2 × SATA data cable", "Octopus 8"]
  expect tab.texts(css(".entry[data-field=price]"))[7..] == ["$99", "$209", "$8 ($4 each)", "$45"]
  expect total_shown(tab) == "$871"
}

test "sorting by Part ignores the count, and sorting by Price goes by the whole line's" {
  tab = open_build(five_drives)
  tab.click("Part")
  expect tab.texts(css(".entry b")) == [
    "2 × Granary 12 TB", "Hare 1 TB", "Mainland Plus", "4 × SATA data cable", "2 × Satchel 2 TB",
    "Townhouse", "Turbine 850",
  ]
  tab.click("Price")
  expect tab.texts(css(".entry b")) == [
    "4 × SATA data cable", "Hare 1 TB", "Townhouse", "Turbine 850", "2 × Satchel 2 TB",
    "Mainland Plus", "2 × Granary 12 TB",
  ]
}

test "the longest shared lines fit a phone, in a build of 30 parts" {
  sticks = "_ledger.1.a1_ledger.2.a2_ledger.3.b1_ledger.4.b2"
  drives = List.filled_by(6, i => "_satchel.{i + 1}.bay{i + 1}.sata{i + 1}.power{i + 1}").join("")
  benched = List.filled_by(20, i => "_satchel.{i + 7}").join("")
  tab = open_build("lighthouse.continent.thunder{sticks}{drives}{benched}")
  tab.resize(360, 800)
  titles = tab.texts(css(".entry b"))
  expect titles[3..6] == ["4 × Ledger 16 GB", "6 × Satchel 2 TB", "6 × SATA data cable"]
  expect titles.size == 6 + 20 and not tab.overflows_horizontally(css("html"))
  expect total_shown(tab) == "$1,671"
}
