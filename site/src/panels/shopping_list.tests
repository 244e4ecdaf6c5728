import test_tabs { css, open_tab }
import ../page_helpers { open_build, open_example }

with test_tabs

test "the list has each part with its place, its cables, its flags and its price" {
  tab = open_tab("/")
  (titles, places) = (tab.texts(css(".entry b")), tab.texts(css(".entry[data-field=place] span")))
  prices = tab.texts(css(".entry[data-field=price]"))
  expect List.filled_by(titles.size, i => "{titles[i]} | {places[i]} | {prices[i]}") == [
    "Townhouse | Your desk | $95",
    "Turbine 850 | The floor of the case | $129",
    "Mainland Plus | The side of the case | $199",
    "Blaze 8 | CPU socket | $299",
    "Ledger 16 GB | Memory A2 | $49",
    "Ledger 16 GB #2 | Memory B2 | $49",
    "Brook 240 | Roof mount | $109",
    "Cheetah 4 TB | M.2 A | $379",
    "Gazelle 2 TB | M.2 B | $129",
    "Granary 12 TB | Bay 3 | $209",
    "SATA data cable | SATA 1 to Bay 3 | $4",
    "Orca 80 | PCIe 1 | $899",
    "Pigeon 7 | PCIe 4 | $35",
  ]
  expect tab.texts(css(".entry[data-field=cables] span")) == [
    "Power from 24-pin plug", "Power from CPU plug", "Hoses to its pump, on the processor",
    "Pump lead to Fan 1", "Fan lead to Fan 2", "Data from SATA 1", "Power from Drive plug 1",
    "Power from 8-pin plug 1", "Power from 8-pin plug 2", "Power from 8-pin plug 3",
  ]
  expect tab.texts(css(".entry em"))
    == ["It is switched off. Gazelle 2 TB is in M.2 B, which switches off SATA 1."]
  expect tab.texts(css(".total b, .toolbar b")) == ["$2,584", "$2,584"]
}

test "a part on the bench is listed, but isn't in the total" {
  tab = open_example(:out_of_plugs)
  expect tab.texts(css(".entry[data-field=price]")).last() == "not counted"
  expect tab.texts(css(".total b")) == ["${59 + 109 + 49 + 139 + 25 + 2 * 22 + 55 + 45 + 99 + 4}"]
}

test "the longest list shows all of its rows" {
  tab = open_build("thimble.islet.spark" + List.filled_by(30, i => "_orca.{i + 1}").join(""))
  expect tab.count(css(".entry b")) == 33
}

test "the list can be copied or downloaded as text" {
  tab = open_build("cottage.harbor.spark_marlin.1.slot4.eight1_furnace.1.cpu")
  tab.click("Copy")
  expect tab.copied() == """
    Shopping list

    Cottage (case): $59
      Where: Your desk

    Spark 450 (power supply): $49
      Where: The floor of the case
      Warning: It would switch off under load, since the parts draw 470 W.

    Harbor Micro (main board): $109
      Where: The side of the case
      Power from 24-pin plug
      Power from CPU plug

    Furnace 16 (processor): $579
      Where: CPU socket

    Marlin 70 (graphics card): $479
      Where: PCIe 4
      Power from 8-pin plug 1
      Warning: It is slowed from Gen 4 ×16 to Gen 3 ×4. Harbor Micro only wires PCIe 4 for Gen 3 ×4.

    Total: $1,275
    It still needs a cooler, memory and a drive.

    """
  tab.click("Download")
  expect tab.downloads() is [file] and file.text() == tab.copied()
}
