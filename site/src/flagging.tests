// The proofs stop at the notices and the lines of the list. These check that the page draws them.
import test_tabs { BrowserTab, css, open_tab }
import ./catalog/boards { Board }
import ./catalog/supplies { Supply }
import ./page_helpers { headlines, list_warnings }
import ./reports/findings { findings }
import ./reports/notices { notices }
import ./reports/shopping { shopping_list }
import ./rules/build { Build }
import ./rules/build_code
import ./rules/chassis { Chassis }
import ./rules/examples { Example }
import ./rules/helpers { built, scattered }
import ./rules/power { is_overloaded, watts_drawn }

// The page hears this as another tab's change, so a row that's left over from before would show.
fn show(tab: BrowserTab, code: Str) { tab.store(:local, "build", code) }

// Chance seldom overloads the larger supplies, so this seats all that one has plugs for.
fn hungriest(supply: Supply) -> Build {
  built(Chassis { case: :lighthouse, board: :mainland, supply }, [
    :processor(:furnace), :cooler(:torrent), :card(:leviathan), :card(:orca), :card(:marlin),
    :memory(:ledger), :memory(:ledger), :drive(:cheetah), :drive(:cheetah),
  ])
}

fn sample_builds() -> List<Build> {
  List.filled_by(40, seed => scattered(u32(seed)))
    + Example.all.map(example => example.build())
    + Supply.all.map(hungriest)
}

fn expect_checkup(tab: BrowserTab, build: Build) {
  said = notices(build)
  expect headlines(tab) == said.map(notice => notice.headline)
  for i, notice in said {
    card = ".finding:nth-of-type({i + 1})[data-tone={notice.tone.name}]"
    var sentences = notice.blames.map(blame => "{blame.culprit} {blame.deed}")
    if notice.detail is some(detail) { sentences.push(detail) }

    // Saying who has a faster socket is advice, and isn't part of the notice.
    drawn = tab.texts(css("{card} > p")).filter(text => not text.ends_with(", which is faster."))
    expect drawn == sentences
  }
}

fn expect_list(tab: BrowserTab, build: Build) {
  expected =
    shopping_list(build).flat_map(line => [line.title(), line.place] + line.warnings + line.cables)
  expect tab.texts(css(".entry b, .entry span, .entry em")) == expected
}

fn expect_power_and_tags(tab: BrowserTab, build: Build) {
  machine = build.machine
  overloads = if is_overloaded(machine) { 1 } else { 0 }
  expect tab.texts(css(".power .figure"))
    == ["{watts_drawn(machine)} of {machine.chassis.supply.watts} W"]
  expect tab.count(css(".gauge[data-tone=off]")) == overloads
  expect tab.count(css(".cutaway .tag")) == findings(machine).size + overloads
}

fn expect_labels(tab: BrowserTab, build: Build) {
  machine = build.machine
  warned = if is_overloaded(machine) { machine.seated.size } else { 0 }
  for words in ["would switch off under load", machine.chassis.supply.title, "enough power"] {
    expect tab.count(css(".part[aria-label*='{words}']")) == warned
  }
}

test "the sample builds have every kind of notice and flag, and a part with several flags" {
  said = sample_builds().flat_map(notices)
  flags = sample_builds().flat_map(build => findings(build.machine)).flat_map(it => it.flags)
  for topic in ["overload", "flagged", "benched", "unfinished", "ready"] {
    expect said.any(notice => notice.topic.name == topic)
  }

  for cause in ["wiring", "processor", "sharing", "heat", "one_channel", "slower_stick"] {
    expect flags.any(flag => flag.cause.name == cause)
  }

  expect said.any(notice => notice.blames.size > 1)
  expect Supply.all.all(supply => is_overloaded(hungriest(supply).machine))
}

test "as one build follows another, the page draws all of its notices and lines" with test_tabs {
  set_time_limit(4m)
  tab = open_tab("/")
  for build in sample_builds() {
    show(tab, build_code.write(build))
    expect_checkup(tab, build)
    expect_list(tab, build)
    expect_power_and_tags(tab, build)
    expect_labels(tab, build)
  }
}

// A build that fills both sockets of a share, and what a builder should be told of it. These are
// written by hand, so they check the wording too. memory.tests has the memory slots.
const clashes: List<(Text, Text)> = [
  (
    "islet.dynamo_hare.1.m2b_satchel.1.bay1.sata2.power1",
    "Hare 1 TB is in M.2 B, which switches off SATA 2.",
  ),
  ("harbor.dynamo_hare.1.m2b_lark.1.slot4", "Hare 1 TB is in M.2 B, which switches off PCIe 4."),
  (
    "harbor.dynamo_lark.1.slot3_heron.1.slot4",
    "Lark Studio is in PCIe 3, which cuts PCIe 4 to Gen 3 ×2.",
  ),
  (
    "mainland.dynamo_hare.1.m2b_satchel.1.bay1.sata1.power1",
    "Hare 1 TB is in M.2 B, which switches off SATA 1.",
  ),
  (
    "mainland.dynamo_hare.1.m2b_satchel.1.bay1.sata2.power1",
    "Hare 1 TB is in M.2 B, which switches off SATA 2.",
  ),
  ("mainland.dynamo_hare.1.m2c_lark.1.slot3", "Hare 1 TB is in M.2 C, which switches off PCIe 3."),
  (
    "mainland.dynamo_lark.1.slot4_heron.1.slot5",
    "Lark Studio is in PCIe 4, which cuts PCIe 5 to Gen 3 ×2.",
  ),
  (
    "continent.dynamo_lark.1.slot3_marlin.1.slot1.eight1",
    "Lark Studio is in PCIe 3, which cuts PCIe 1 to Gen 5 ×8.",
  ),
  (
    "continent.dynamo_hare.1.m2b_marlin.1.slot1.eight1",
    "Hare 1 TB is in M.2 B, which cuts PCIe 1 to Gen 5 ×8.",
  ),
  (
    "continent.dynamo_hare.1.m2b_minnow.1.slot3",
    "Hare 1 TB is in M.2 B, which cuts PCIe 3 to Gen 5 ×4.",
  ),
  (
    "continent.dynamo_lark.1.slot4_hare.1.m2c",
    "Lark Studio is in PCIe 4, which cuts M.2 C to Gen 4 ×2.",
  ),
  (
    "continent.dynamo_hare.1.m2c_satchel.1.bay1.sata5.power1",
    "Hare 1 TB is in M.2 C, which switches off SATA 5.",
  ),
  (
    "continent.dynamo_hare.1.m2c_satchel.1.bay1.sata6.power1",
    "Hare 1 TB is in M.2 C, which switches off SATA 6.",
  ),
]

test "every share of data lanes is told in the checkup and on the list" with test_tabs {
  set_time_limit(2m)
  shares = Board.all.flat_map(board => board.shares())
  expect clashes.size == shares.count(share => share.filled.kind != :memory)
  tab = open_tab("/")
  for (code, blame) in clashes {
    show(tab, "townhouse.{code}")
    expect tab.texts(css(".finding:not([data-tone=plain]) > p")) == [blame]
    expect list_warnings(tab) is [warning] and warning.ends_with(". {blame}")
  }
}
