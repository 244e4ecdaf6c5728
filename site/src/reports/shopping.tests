import ../rules/helpers { Step, crowded_then }

test "no build's list leaves out a part, or names one plug or port twice" (steps: List<Step>) {
  build = crowded_then(steps)
  lines = shopping_list(build)
  cables = lines.flat_map(line => line.cables)
  for item in build.items() {
    count = build.machine.seated.count(one => one.item.part == item.part)
    is_shared = count > 1 and not build.bench.has(item)
    title = if is_shared { "{count} × {item.part.facts().title}" } else { item.title() }
    expect lines.count(line => line.title() == title) == 1
  }

  expect cables.size == 2 + build.machine.seated.sum(one => one.item.part.hookup_kinds().size)
  expect Set.of(cables.map(cable => cable.cut_text(": ").1 else cable)).size == cables.size
}
