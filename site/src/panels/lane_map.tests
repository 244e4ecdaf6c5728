import test_tabs { css, open_tab }
import ../page_helpers { open_build, open_example }

with test_tabs

test "the map shows which lanes are used, and who took the rest" {
  tab = open_example(:halved_card)
  expect tab.texts(css("[data-lanes=slot1] .holder")) == ["Orca 80, cut to ×8 by Heron 4K"]
  counts = ["slot1] .used", "slot1] .lost", "slot3] .used", "slot3] .lost", "slot3] .lane"]
  expect counts.map(it => tab.count(css("[data-lanes={it}"))) == [8, 8, 4, 0, 8]
  expect tab.texts(css("[data-lanes=m2b] .small-print"))
    == ["Filling it cuts PCIe 1 to Gen 5 ×8 and cuts PCIe 3 to Gen 5 ×4."]
}

test "the map says what has become of the empty sockets too" {
  expect open_tab("/").texts(css("[data-lanes^=sata] .holder")) == [
    "Granary 12 TB, switched off by Gazelle 2 TB",
    "Empty, switched off by Gazelle 2 TB",
    "Covered by Orca 80",
    "Empty",
  ]
}

test "a part that only halves a socket isn't blamed for switching it off" {
  tab = open_build("cottage.harbor.dynamo_lark.1.slot3_hare.1.m2b_courier.1.slot4")
  expect tab.texts(css("[data-lanes=slot4] .holder")) == ["Courier 10G, switched off by Hare 1 TB"]
}
