import test_tabs { BrowserTab }
import ../page_helpers { open_build }
import ../rules/build_code

with test_tabs

// Each control that replaces the whole build, with what it puts there.
fn fresh_starts() -> List<(Text, Build)> {
  Example.all.map(it => ("{it.title}", it.build())) + [("Start empty", empty_build)]
}

fn start(tab: BrowserTab, label: Str) {
  if label != "Start empty" { tab.click("Examples") }
  tab.click(label)
}

test "someone's own build stays saved until they agree to replace it, and Undo brings it back" {
  set_time_limit(3m)
  own = "cottage.harbor.dynamo_hare.1.m2a"
  tab = open_build(own)
  for (label, build) in fresh_starts() {
    start(tab, label)
    expect tab.stored(:local, "build") == own
    tab.click("Keep mine")
    expect tab.stored(:local, "build") == own
    start(tab, label)
    tab.click("Replace it")
    expect tab.stored(:local, "build") == build_code.write(build)
    tab.click("Undo")
    expect tab.stored(:local, "build") == own
  }
}

test "an example or an empty case that hasn't been changed is replaced without a question" {
  set_time_limit(2m)
  tab = open_build(build_code.write(empty_build))
  for (label, build) in fresh_starts() {
    start(tab, label)
    expect tab.stored(:local, "build") == build_code.write(build)
  }
}
