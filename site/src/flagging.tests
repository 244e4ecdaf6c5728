// The proofs stop at the notices and the lines of the list. These check that the page draws them.
import test_tabs { BrowserTab, css, open_tab }
import ./reports/findings { findings }
import ./reports/notices { notices }
import ./reports/shopping { shopping_list }
import ./rules/build { Build }
import ./rules/build_code
import ./rules/examples { Example }
import ./rules/flags { is_overloaded, watts_drawn }
import ./rules/helpers { scattered }

// The page hears this as another tab's change, so a row that's left over from before would show.
fn show(tab: BrowserTab, code: Str) { tab.store(:local, "build", code) }

fn sample_builds() -> List<Build> {
  List.filled_by(40, seed => scattered(u32(seed))) + Example.all.map(example => example.build())
}

fn expect_checkup(tab: BrowserTab, build: Build) {
  said = notices(build)
  expect tab.texts(css(".finding h3")) == said.map(notice => notice.headline)
  for i, notice in said {
    card = ".finding:nth-of-type({i + 1})[data-tone={notice.tone.name}]"
    var sentences = notice.blames.map(blame => "{blame.culprit} {blame.deed}")
    if notice.detail is some(detail) { sentences.push(detail) }

    // Saying who has a faster socket is advice, and isn't part of the notice.
    drawn = tab.texts(css("{card} > p")).filter(text => not text.ends_with(", which is faster."))
    expect drawn == sentences
  }
}

fn expect_list(tab: BrowserTab, build: Build) {
  expected = shopping_list(build).flat_map(line => {
    var texts: List<Text> = [line.title, line.place]
    if not line.warnings.is_empty() { texts.push(line.warnings.join(" ")) }
    texts + line.cables
  })

  expect tab.texts(css(".entry b, .entry span, .entry em")) == expected
}

fn expect_power_and_tags(tab: BrowserTab, build: Build) {
  machine = build.machine
  overloads = if is_overloaded(machine) { 1 } else { 0 }
  expect tab.texts(css(".power .figure"))
    == ["{watts_drawn(machine)} of {machine.chassis.supply.watts} W"]
  expect tab.count(css(".gauge[data-tone=off]")) == overloads
  expect tab.count(css(".cutaway .tag")) == findings(machine).size + overloads
}

test "the sample builds have every kind of notice and flag, and a part with several flags" {
  said = sample_builds().flat_map(notices)
  flags = sample_builds().flat_map(build => findings(build.machine)).flat_map(it => it.flags)
  for topic in ["overload", "flagged", "benched", "unfinished", "ready"] {
    expect said.any(notice => notice.topic.name == topic)
  }

  for cause in ["wiring", "processor", "sharing", "heat", "one_channel"] {
    expect flags.any(flag => flag.cause.name == cause)
  }

  expect said.any(notice => notice.blames.size > 1)
}

test "as one build follows another, the page draws all of its notices and lines" with test_tabs {
  set_time_limit(4m)
  tab = open_tab("/")
  for build in sample_builds() {
    show(tab, build_code.write(build))
    expect_checkup(tab, build)
    expect_list(tab, build)
    expect_power_and_tags(tab, build)
  }
}
