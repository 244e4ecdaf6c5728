import test_tabs { css, open_blank_tab, open_tab }
import ./page_helpers { headlines, news, open_build, part_in, total_shown }
import ./rules/build_code
import ./rules/examples { Example }

with test_tabs

const unread = "Your saved build couldn't be read, so this is an example."

test "a saved build that breaks a rule gives way to the first example, and the page says so" {
  tab = open_build("cottage.harbor.dynamo_hare.1.m2a_hare.2.m2a")
  expect tab.count(css(".part")) == 9
  expect news(tab) == unread
  newcomer = open_tab("/", browser: "newcomer")
  expect newcomer.texts(css(".entry")) == tab.texts(css(".entry")) and news(newcomer) != unread
}

test "however the page is opened, it says so just when an example stands in for a saved build" {
  set_time_limit(3m)
  example = build_code.write(Example.vanishing_drive.build())
  (saved, is_lost) =
    each<(Text?, Bool)>((none, false), (example, false), ("", true), ("not a build", true))
  (address, has_own_build) = each(
    ("/", false),
    ("/?build=nonsense", false),
    ("/?build=thimble.islet.spark", true),
    ("/?build={example}", true),
  )
  tab = open_blank_tab()
  if saved is some(text) { tab.store(:local, "build", text) }
  tab.visit(address)
  expect tab.screen().contains(unread) == (is_lost and not has_own_build)
}

test "an open tab keeps its build if the saved one is spoiled, and only says so after a reload" {
  tab = open_build("thimble.islet.spark")
  tab.store(:local, "build", "shoebox.islet.spark")
  expect tab.count(css(".part")) == 0 and not tab.screen().contains(unread)
  tab.reload()
  expect news(tab) == unread
  tab.click("Add Hare 1 TB")
  expect not tab.screen().contains(unread)
  tab.reload()
  expect not tab.screen().contains(unread)
}

test "a change can be undone and redone by the keyboard, and outlasts a reload" {
  tab = open_tab("/")
  tab.click("Add Hare 1 TB")
  tab.press("ctrl+z")
  expect part_in(tab, "m2c") == ""
  tab.press("ctrl+shift+z")
  tab.reload()
  expect part_in(tab, "m2c") == "Hare 1 TB"
}

test "two tabs share one build, and neither can undo the other's work" {
  (first, second) = (open_tab("/"), open_tab("/"))
  first.click("Add Hare 1 TB")
  second.click("Add Satchel 2 TB")
  expect first.count(css(".part")) == 11 and second.count(css(".part")) == 11
  expect first.is_disabled("Undo") and not second.is_disabled("Undo")
}

test "a whole computer can be built from an empty case" {
  tab = open_tab("/")
  tab.click("Start empty")
  expect tab.count(css(".part")) == 0
  for label in [
    "CPUs", "Choose Blaze 8", "Coolers", "Choose Gale Twin", "Memory", "Add Ledger 16 GB",
    "Add Ledger 16 GB", "Graphics", "Add Marlin 70", "Drives", "Add Gazelle 2 TB",
  ] {
    tab.click(label)
  }

  expect headlines(tab) == ["Ready to build"]
  expect total_shown(tab) == "$1,473"
}

test "the example in README.md runs as it's shown" {
  tab = open_tab("/")
  for label in ["Examples", "The vanishing hard drive"] { tab.click(label) }
  expect tab.texts(css(".finding > :is(h3, p)"))
    == ["Granary 12 TB is switched off", "Gazelle 2 TB is in M.2 B, which switches off SATA 1."]
  tab.click("Move Granary 12 TB to SATA 4")
  expect headlines(tab) == ["Ready to build"]
  for label in ["List $2,584", "Copy"] { tab.click(label) }
  text = tab.copied() else panic("nothing was copied")
  expect text.ends_with("\nTotal: $2,584\n")
  expect text.contains("""

    Granary 12 TB (3.5-inch hard drive): $209
      Where: Bay 3
      Data from SATA 4
      Power from Drive plug 1


    """)
}

test "opening an example can be undone" {
  tab = open_tab("/")
  tab.click("Examples")
  tab.click("The card that ate the board")
  expect part_in(tab, "slot1") == "Leviathan 90"
  tab.click("Undo")
  expect part_in(tab, "slot1") == "Orca 80"
}

test "picking an example and then reloading doesn't lose a build" {
  tab = open_tab("/")
  tab.click("Add Hare 1 TB")
  tab.click("Examples")
  tab.click("One plug short")
  tab.reload()
  expect part_in(tab, "m2c") == "Hare 1 TB"
}

test "the page fits a phone and a tablet" {
  tab = open_tab("/")
  for width in [360, 800] {
    tab.resize(width, 800)
    expect not tab.overflows_horizontally(css("html"))
  }
}

test "random clicking never breaks the page" {
  set_time_limit(3m)
  tab = open_tab("/")
  tab.run_random_steps(80)
}

test "the largest build can be moved from board to board" {
  set_time_limit(2m)
  tab = open_build(
    "lighthouse.continent.thunder_ember.1.cpu_torrent.1.roof.mount.fan1.fan2_almanac.1.a1"
      + "_almanac.2.a2_almanac.3.b1_almanac.4.b2_marlin.1.slot1.eight1_lark.1.slot2_heron.1.slot3"
      + "_courier.1.slot4_cheetah.1.m2a_cheetah.2.m2b_cheetah.3.m2c"
      + List.filled_by(6, i => "_satchel.{i + 1}.bay{i + 1}.sata{i + 1}.power{i + 1}").join("")
      + "_orca.1_leviathan.1_minnow.1_pigeon.1_pigeon.2_hare.1_hare.2_jotter.1_granary.1_octopus.1"
  )
  expect tab.count(css(".part")) == 19
  tab.click("Add Hare 1 TB")
  expect tab.count(css(".part")) == 19
  tab.click("Boards")
  expect tab.count(css(".offer")) == 4
  tab.click("Choose Mainland Plus")
  expect tab.count(css(".part")) + tab.count(css(".finding"), showing: "waiting on the bench") == 30
}
