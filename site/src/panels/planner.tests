import test_tabs { BrowserTab, css, open_tab }
import ../page_helpers {
  headlines, no_plan, open_build, open_example, part_in, plan_summary, total_shown,
}
import ../rules/build_code
import ../rules/examples { Example }

with test_tabs

const ledgers = "ledger.1.a2_ledger.2.b2"
const orca = "orca.1.slot1.eight1.eight2.eight3"
const both = "Fewest swaps and lowest price"

fn asked(take tab: BrowserTab) -> BrowserTab {
  tab.click("Make it work")
  tab
}

fn figures(tab: BrowserTab) -> List<Text> { tab.texts(css(".plan h3, .plan dl > div")) }

fn steps(tab: BrowserTab, title: Str) -> List<Text> {
  tab.texts(css(".plan[aria-label='{title}'] li"))
}

// The checkup's headlines, after Make it work if that's offered.
fn button_and_headlines(tab: BrowserTab) -> List<Text> {
  tab.texts(css(".make-it-work")) + headlines(tab)
}

fn use_plan(tab: BrowserTab, title: Str) { tab.click(css(".plan[aria-label='{title}'] button")) }

test "it's offered for a flag, an overload or a benched part, and for nothing else" {
  (code, count) = each(
    ("cottage.harbor.spark_cheetah.1.m2a", 1),
    ("cottage.harbor.spark_furnace.1.cpu_marlin.1.slot1.eight1", 1),
    ("cottage.harbor.spark_hare.1", 1),
    ("cottage.harbor.spark_furnace.1.cpu", 0),
  )
  expect open_build(code).count(css(".make-it-work")) == count
}

test "a flag that no move mends points to it" {
  expect open_example(:small_and_hot).texts(css(".finding small"))
    == ["There's no easy move that mends this. Try “Make it work”, above."]
}

test "two plans are shown, and using one is one step of Undo" {
  tab = asked(open_example(:small_and_hot))
  expect figures(tab) == [
    "Fewest swaps",
    "Thimble to Cottage −$30",
    "Spark 450 to Dynamo 650 +$30",
    "Puff 80 to Brook 240 +$84",
    "New total $1,804",
    "Draw 506 W",
    "Lowest price",
    "Thimble to Cottage −$30",
    "Islet Mini to Harbor Micro −$60",
    "Spark 450 to Dynamo 650 +$30",
    "Puff 80 to Brook 240 +$84",
    "New total $1,744",
    "Draw 506 W",
  ]
  expect steps(tab, "Lowest price") == [
    "Brook 240 goes in Front mount, and connects to Fan 1 and Fan 2.",
    "Everything else goes in the socket of the same name as now.",
  ]
  expect total_shown(tab) == "$1,720"
  use_plan(tab, "Lowest price")
  expect button_and_headlines(tab) == ["Ready to build"] and figures(tab) == []
  expect total_shown(tab) == "$1,744"
  tab.click("Undo")
  expect tab.stored(:local, "build") == build_code.write(Example.small_and_hot.build())
  expect tab.is_disabled("Undo") and figures(tab) == []
}

test "a plan that's best both ways is shown once, with what the bench adds" {
  tab = asked(open_example(:out_of_plugs))
  expect plan_summary(tab).starts_with("One plan has both the fewest swaps and the lowest price.")
  expect figures(tab) == [
    both,
    "Spark 450 to Dynamo 650 +$30",
    "From the bench: Granary 12 TB, with 1 SATA cable +$213",
    "New total $871",
    "Draw 168 W",
  ]
  expect steps(tab, both) == [
    "Granary 12 TB goes in Bay 2, and connects to SATA 1 and Drive plug 3.",
    "Everything else stays where it is.",
  ]
}

test "a plan's price for the bench and its cables is what the list then charges" {
  tab = open_build(
    "townhouse.mainland.spark_blaze.1.cpu_puff.1.mount.fan1_ledger.1.a2_marlin.1.slot1.eight1"
      + "_satchel.1.bay1.sata1.power1_satchel.2.bay2.sata2.power2_granary.1_granary.2"
  )
  expect total_shown(tab) == "$1,401"
  tab.click("Make it work")
  expect figures(tab) == [
    both,
    "Spark 450 to Turbine 850 +$80",
    "Puff 80 to Breeze Tower +$14",
    "From the bench: Granary 12 TB and Granary 12 TB #2, with 2 SATA cables +$426",
    "New total $1,921",
    "Draw 396 W",
  ]
  use_plan(tab, both)
  expect button_and_headlines(tab) == ["Ready to build"]
  expect tab.texts(css(".entry b, .entry[data-field=price]"))[12..18] == [
    "2 × Satchel 2 TB", "$198 ($99 each)", "2 × Granary 12 TB", "$418 ($209 each)",
    "4 × SATA data cable", "$16 ($4 each)",
  ]
  expect total_shown(tab) == "$1,921"
}

test "two moves at once can mend what no one move does, with no swaps" {
  tab = open_build(
    "townhouse.mainland.thunder_blaze.1.cpu_breeze.1.mount.fan1_{ledgers}_{orca}_pigeon.1.slot4"
      + "_courier.1.slot5_cheetah.1.m2a_gazelle.1.m2c_granary.1.bay3.sata4.power6"
  )
  expect tab.count(css(".fix")) == 0
  tab.click("Make it work")
  expect figures(tab) == [
    "Fewest swaps", "No swaps $0", "New total $2,713", "Draw 556 W",
    "Lowest price", "Thunder 1200 to Dynamo 650 −$160", "New total $2,553", "Draw 556 W",
  ]
  expect steps(tab, "Fewest swaps") == [
    "Pigeon 7 moves from PCIe 4 to PCIe 3.",
    "Gazelle 2 TB moves from M.2 C to M.2 B.",
    "Everything else stays where it is.",
  ]
  expect steps(tab, "Lowest price")[2]
    == "Granary 12 TB's cable moves from Drive plug 6 to Drive plug 1."
  use_plan(tab, "Fewest swaps")
  expect part_in(tab, "slot3") == "Pigeon 7" and part_in(tab, "m2b") == "Gazelle 2 TB"
  expect button_and_headlines(tab) == ["Ready to build"]
}

test "a supply that's swapped in has a tenth to spare" {
  tab = asked(
    open_build(
      "townhouse.mainland.spark_furnace.1.cpu_gale.1.mount.fan1_{ledgers}_hare.1.m2a_orca.1"
    )
  )
  expect figures(tab) == [
    "Fewest swaps",
    "Spark 450 to Turbine 850 +$80",
    "From the bench: Orca 80 +$899",
    "New total $2,149",
    "Draw 630 W",
    "Lowest price",
    "Mainland Plus to Harbor Micro −$90",
    "Spark 450 to Turbine 850 +$80",
    "From the bench: Orca 80 +$899",
    "New total $2,059",
    "Draw 630 W",
  ]
}

test "a supply that stays need only not be overloaded" {
  tab = asked(
    open_build(
      "townhouse.mainland.dynamo_furnace.1.cpu_breeze.1.mount.fan1_{ledgers}_hare.1.m2a_{orca}"
    )
  )
  expect figures(tab)[..4]
    == ["Fewest swaps", "Breeze Tower to Gale Twin +$56", "New total $2,099", "Draw 630 W"]
}

const ember = "cottage.harbor.dynamo_ember.1.cpu_puff.1.mount.fan1_{ledgers}"

test "an Ember gives way if there's a graphics card" {
  tab = asked(open_build("{ember}_marlin.1.slot1.eight1_gazelle.1.m2a"))
  expect figures(tab) == [
    "Fewest swaps",
    "Puff 80 to Breeze Tower +$14",
    "Ember 6G to Blaze 8 +$160",
    "New total $1,291",
    "Draw 382 W",
    "Lowest price",
    "Dynamo 650 to Spark 450 −$30",
    "Puff 80 to Breeze Tower +$14",
    "Ember 6G to Blaze 8 +$160",
    "New total $1,261",
    "Draw 382 W",
  ]
}

test "an Ember stays if there's none, so a Cheetah has to be left out" {
  tab = asked(open_build("{ember}_cheetah.1.m2a"))
  expect plan_summary(tab) == "{no_plan} Leaving out one Cheetah 4 TB would be enough."
    and figures(tab) == []
  expect tab.texts(css(".finding > p")).has("Ember 6G feeds M.2 A, and can only give it Gen 4 ×4.")
}

test "what's on show follows another tab" {
  (first, second) = (asked(open_example(:giant_card)), open_tab("/"))
  expect plan_summary(first)
    == "{no_plan} Leaving out any one of these would be enough: "
      + "Leviathan 90, Courier 10G and Lark Studio."
  second.click("Examples")
  second.click("A sensible first build")
  expect plan_summary(first) == "This build has nothing left to mend." and figures(first) == []
  second.click("Examples")
  second.click("One plug short")
  use_plan(first, both)
  expect total_shown(second) == "$871"
}

test "a missing part stays missing" {
  tab = asked(open_build("cottage.harbor.spark_leviathan.1"))
  expect figures(tab) == [
    both,
    "Cottage to Townhouse +$36",
    "Harbor Micro to Continent Pro +$320",
    "Spark 450 to Turbine 850 +$80",
    "From the bench: Leviathan 90 +$1,799",
    "New total $2,452",
    "Draw 600 W",
  ]
  expect steps(tab, both) == ["Leviathan 90 goes in PCIe 1, and connects to 16-pin plug."]
  use_plan(tab, both)
  expect button_and_headlines(tab) == ["Not finished yet"]
}

const uncooled = "The processor can't run until it has a cooler."

test "plans promise no speed until the processor has a cooler" {
  tab = asked(
    open_build("townhouse.mainland.spark_furnace.1.cpu_{ledgers}_marlin.1.slot1.eight1_hare.1.m2a")
  )
  expect plan_summary(tab)
    == "Here are two plans. Each seats every part, with enough power. {uncooled}"
  expect figures(tab).filter(it => it.starts_with("New"))
    == ["New total $1,584", "New total $1,458"]
  for label in ["Close the plans", "Coolers", "Choose Gale Twin", "Make it work"] {
    tab.click(label)
  }

  expect plan_summary(tab)
    == "Here are two plans. Each seats every part, at its full speed and with enough power."
  expect figures(tab).filter(it => it.starts_with("New"))
    == ["New total $1,679", "New total $1,567"]
}

test "a processor or a cooler counts on the bench too, and a lone plan says the same" {
  (parts, ending) = each(
    ("blaze.1", "with enough power. {uncooled}"),
    ("blaze.1.cpu_breeze.1", "at its full speed and with enough power."),
    ("hare.1", "at its full speed and with enough power."),
  )
  expect plan_summary(asked(open_build("cottage.harbor.spark_{parts}")))
    == "One plan has both the fewest swaps and the lowest price. It seats every part, {ending}"
}

test "it works by keyboard, and the focus is never lost" {
  tab = open_example(:out_of_plugs)
  tab.press_in("Make it work", "enter")
  tab.press("escape")
  expect figures(tab) == [] and tab.is_focused("Make it work") and tab.is_disabled("Undo")
  tab.press("enter")
  tab.press_in("Use this plan", "enter")
  expect button_and_headlines(tab) == ["Ready to build"] and tab.is_focused(css(".checkup"))
  tab.press("ctrl+z")
  expect total_shown(tab) == "$628"
}

test "the plans fit a phone" {
  tab = open_example(:small_and_hot)
  tab.resize(360, 640)
  tab.click("Make it work")
  box = tab.bounding_box(css(".planner"))
  expect box.x >= 0.0 and box.x + box.width <= 360.0 and box.y + box.height <= 640.0
  expect not tab.overflows_horizontally(css(".planner"))
  use_plan(tab, "Lowest price")
  expect button_and_headlines(tab) == ["Ready to build"]
}

fn ticked(tab: BrowserTab) -> List<Text> {
  tab.texts(css(".ticks label")).filter(label => tab.is_checked(label))
}

test "the plans follow the ticks, which change nothing else" {
  tab = asked(open_example(:small_and_hot))
  expect tab.texts(css(".ticks label"))
    == ["Keep Thimble", "Keep Islet Mini", "Keep Spark 450", "Keep Puff 80", "Keep Furnace 16"]
  expect ticked(tab) == []
  tab.click("Keep Islet Mini")
  expect tab.texts(css(".plan h3, .plan .totals dd")) == [both, "$1,804", "506 W"]
  tab.press_in("Keep Thimble", "space")
  expect figures(tab) == [] and tab.is_focused("Keep Thimble")
  expect plan_summary(tab)
    == "{no_plan} Leaving out one part isn't enough. "
      + "Thimble and Islet Mini are ticked to keep, so no plan may swap them."
  expect tab.stored(:local, "build") == build_code.write(Example.small_and_hot.build())
  tab.click("Close the plans")
  expect tab.is_disabled("Undo")
  tab.click("Make it work")
  tab.click("Keep Thimble")
  expect ticked(tab) == ["Keep Islet Mini"] and tab.count(css(".plan")) == 1
  tab.reload()
  expect ticked(asked(tab)) == []
}

test "the parts to leave out are found under the same ticks" {
  tab = asked(open_example(:out_of_plugs))
  tab.click("Keep Spark 450")
  expect plan_summary(tab)
    == "{no_plan} Leaving out any one of these would be enough: "
      + "Octopus 8, Satchel 2 TB and Granary 12 TB. Spark 450 is ticked to keep, so no plan may swap it."
}

test "a tick clears when its part is replaced, and Undo doesn't bring it back" {
  tab = asked(open_example(:small_and_hot))
  for label in [
    "Keep Puff 80", "Keep Thimble", "Close the plans", "Coolers", "Choose Gale Twin",
    "Make it work",
  ] {
    tab.click(label)
  }

  expect ticked(tab) == ["Keep Thimble"] and tab.is_visible("Keep Gale Twin")
  for label in ["Close the plans", "Undo", "Make it work"] { tab.click(label) }
  expect ticked(tab) == ["Keep Thimble"] and tab.is_visible("Keep Puff 80")
}

test "ticks aren't shared with another tab, but clear when it replaces their part" {
  (first, second) = (asked(open_example(:small_and_hot)), open_tab("/"))
  first.click("Keep Thimble")
  first.click("Keep Spark 450")
  second.click("Examples")
  second.click("One plug short")
  second.click("Undo")
  expect ticked(first) == ["Keep Spark 450"] and ticked(asked(second)) == []
}

// A Lighthouse with all of these on its bench.
fn benched(models: Str) -> Text {
  names = models.words().list()
  var code = "lighthouse.continent.thunder"
  for at, name in names {
    code.add("_{name}.{names[..at + 1].count(it => it == name)}")
  }

  code
}

test "the largest and the slowest builds get their answers" {
  set_time_limit(2m)
  (models, ending) = each(
    // There are 30 parts, and every model could be the one to leave out.
    (
      "minnow marlin pigeon lark heron courier octopus gazelle cheetah jotter ledger almanac satchel granary"
        + " hare".repeat(14),
      "Leaving out one part isn't enough.",
    ),
    // There are nearly enough sockets, so counting them rules out few kits.
    (
      "minnow marlin pigeon lark heron hare gazelle cheetah jotter ledger almanac satchel granary",
      "Leaving out one part isn't enough.",
    ),
    // Mixed sticks end each search early, and these don't.
    (
      "minnow marlin pigeon lark heron hare gazelle cheetah jotter jotter jotter satchel granary",
      "Leaving out one part isn't enough.",
    ),
    // Every slot, bay, port and drive plug is needed.
    (
      "minnow pigeon heron courier hare gazelle"
        + " jotter".repeat(4)
        + " satchel granary".repeat(3),
      "with enough power.",
    ),
  )
  expect plan_summary(asked(open_build(benched("ember puff {models}")))).ends_with(ending)
}

test "random clicking among the plans never breaks the page" {
  set_time_limit(3m)
  asked(open_example(:small_and_hot)).run_random_steps(30)
}
