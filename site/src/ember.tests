// An Ember on a Continent Pro has eight lanes for PCIe 1, PCIe 3 and M.2 B between them.
import test_tabs { BrowserTab, css }
import ./page_helpers { open_build }

with test_tabs

const base = "townhouse.continent.turbine_ember.1.cpu_breeze.1.mount.fan1_ledger.1.a2_ledger.2.b2"
  + "_hare.1.m2a"

fn checkup(tab: BrowserTab) -> List<Text> { tab.texts(css(".finding h3, .finding > p:has(b)")) }

test "two cards have four lanes each, until a larger processor is chosen" {
  tab = open_build("{base}_minnow.1.slot1_minnow.2.slot3")
  expect checkup(tab) == [
    "Minnow 50 is slowed from Gen 4 ×8 to Gen 4 ×4",
    "Ember 6G feeds PCIe 1, and can only give it Gen 4 ×4.",
    "Minnow 50 #2 is in PCIe 3, which cuts PCIe 1 to Gen 4 ×4.",
    "Minnow 50 #2 is slowed from Gen 4 ×8 to Gen 4 ×4",
    "Ember 6G feeds PCIe 3, and can only give it Gen 4 ×4.",
    "Minnow 50 is in PCIe 1, which cuts PCIe 3 to Gen 4 ×4.",
  ]
  expect tab.texts(css(".entry em")) == [
    "It is slowed from Gen 4 ×8 to Gen 4 ×4. Ember 6G feeds PCIe 1, and can only give it Gen 4 ×4. "
      + "Minnow 50 #2 is in PCIe 3, which cuts PCIe 1 to Gen 4 ×4.",
    "It is slowed from Gen 4 ×8 to Gen 4 ×4. Ember 6G feeds PCIe 3, and can only give it Gen 4 ×4. "
      + "Minnow 50 is in PCIe 1, which cuts PCIe 3 to Gen 4 ×4.",
  ]
  tab.click("CPUs")
  tab.click("Choose Blaze 8")
  expect tab.texts(css(".news [data-tone=good]"))
    == ["Minnow 50 is back to full speed.", "Minnow 50 #2 is back to full speed."]
  expect checkup(tab) == ["Ready to build"]
}
