import ../rules/helpers { Step, crowded_then }

test "no build's list leaves out a part, or names one plug or port twice" (steps: List<Step>) {
  build = crowded_then(steps)
  lines = shopping_list(build)
  cables = lines.flat_map(line => line.cables)
  expect build.items().all(item => lines.count(line => line.title == item.title()) == 1)
  expect cables.size == 2 + build.machine.seated.sum(one => one.item.part.hookup_kinds().size)
  expect Set.of(cables).size == cables.size
}
