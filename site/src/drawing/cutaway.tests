import test_tabs { BrowserTab, css, open_tab, wait }
import ../page_helpers { open_build, open_example }

with test_tabs

fn outline(tab: BrowserTab, seat: Str) -> List<Text?> {
  ["x", "y", "width", "height"].map(
    name => tab.attribute(css("[data-seat={seat}] rect.body"), name)
  )
}

test "each part is drawn in its seat, at its size" {
  tab = open_tab("/")
  expect tab.count(css(".part")) == 9
  expect tab.texts(css("[data-seat=m2b] .name")) == ["Gazelle 2 TB"]
  expect outline(tab, "slot1") == ["0", "156", "310", "59"]
  expect outline(tab, "slot4") == ["0", "256", "105", "19"]
}

test "the sockets under a thick card and a wide cooler are marked as covered" {
  tab = open_build("townhouse.mainland.thunder_gale.1.mount.fan1_orca.1.slot1.eight1.eight2.eight3")
  expect tab.texts(css(".cutaway .covered text"))
    == ["Memory A1", "PCIe 2", "SATA 3", "Bay 4", "Bay 5"]
}

fn position(tab: BrowserTab, dot: Str) -> List<Text?> {
  ["cx", "cy"].map(name => tab.attribute(css(dot), name))
}

test "a line runs from the culprit's socket to the one that it switches off" {
  tab = open_tab("/")
  expect tab.texts(css(".tag text")) == ["OFF"]
  expect tab.texts(css(".part[data-tone=off] .name")) == ["Granary 12 TB"]
  expect tab.texts(css(".dead text")) == ["SATA 1", "SATA 2"]

  // These are on the top of M.2 B, and on the left of SATA 1.
  expect position(tab, ".culprit") == ["197", "134"]
  expect position(tab, ".victim") == ["208", "100"]
}

test "a slowed part is tagged with the share of its speed that's left" {
  expect open_example(:halved_card).texts(css(".tag text")) == ["50%"]
  expect open_example(:small_and_hot).texts(css(".tag text")) == ["73%", "OVERLOADED"]
  expect open_example(:sensible).count(css(".mark")) == 0
}

test "an empty socket tells its small print when it's pointed at" {
  tab = open_tab("/")
  tab.hover(css(".socket[data-socket=m2c]"))
  wait(1s)
  expect tab.is_visible("M.2 C, Gen 4 ×4. Empty. Filling it switches off PCIe 3.")
}
