import test_tabs { BrowserTab, css, open_tab }
import ../page_helpers { open_build }

with test_tabs

fn outline(tab: BrowserTab, seat: Str) -> List<Text?> {
  ["x", "y", "width", "height"].map(
    name => tab.attribute(css("[data-seat={seat}] rect.body"), name)
  )
}

test "each part is drawn in its seat, at its size" {
  tab = open_tab("/")
  expect tab.count(css(".part")) == 9
  expect tab.texts(css("[data-seat=m2b] .name")) == ["Gazelle 2 TB"]
  expect outline(tab, "slot1") == ["0", "156", "310", "59"]
  expect outline(tab, "slot4") == ["0", "256", "105", "19"]
}

test "the sockets under a thick card and a wide cooler are marked as covered" {
  tab = open_build("townhouse.mainland.thunder_gale.1.mount.fan1_orca.1.slot1.eight1.eight2.eight3")
  expect tab.texts(css(".cutaway .covered text"))
    == ["Memory A1", "PCIe 2", "SATA 3", "Bay 4", "Bay 5"]
}
