import ../catalog/cases { Case }
import ../catalog/parts { Cooler, Processor }
import ../rules/build { Change }
import ../rules/chassis { Chassis }
import ../rules/examples { Example }
import ../rules/helpers { built, continent, harbor }

fn told(build: Build, change: Change) -> List<Text> {
  effects(build, build.after(change)).map(remark => remark.text)
}

test "a new part's effects on the others are told" {
  build = built(harbor, [:card(:marlin), :card(:courier), :drive(:gazelle)])
  expect told(build, :add(:drive(:hare)))
    == ["Hare 1 TB goes in M.2 B.", "Courier 10G is switched off by Hare 1 TB."]
  expect told(build, :add(:card(:lark)))
    == ["Lark Studio goes in PCIe 3.", "Courier 10G is slowed by Lark Studio."]
}

test "so are its effects on empty sockets" {
  build = built(harbor, [:drive(:gazelle)])
  expect told(build, :add(:drive(:hare)))
    == ["Hare 1 TB goes in M.2 B.", "Switches off the empty PCIe 4."]
  expect told(build, :add(:card(:marlin)))
    == ["Marlin 70 goes in PCIe 1.", "Covers PCIe 2 and SATA 3."]
}

test "an old problem isn't told again, but its end is" {
  build = Example.vanishing_drive.build()
  expect told(build, :remove(Item { part: :card(:pigeon) })) == ["Pigeon 7 comes out."]
  expect told(build, :remove(Item { part: :drive(:gazelle) }))
    == ["Gazelle 2 TB comes out.", "Granary 12 TB is back to full speed."]
}

test "a change of supply tells of the power" {
  weak = Example.small_and_hot.build()
  upgrade = Change.refit(Chassis { ..weak.machine.chassis, supply: :dynamo })
  expect told(weak, upgrade) == ["The supply changes to Dynamo 650.", "There's enough power again."]
  expect told(weak.after(upgrade), :refit(weak.machine.chassis))
    == ["The supply changes to Spark 450.", "Spark 450 is overloaded."]
}

test "any change that takes a processor's cooler says so, and promises it no speed" {
  (chip, cooler) = (each(Processor.all), each(Cooler.all))
  build = built(continent, [:processor(chip), :cooler(cooler)])
  var changes = Cooler.all.map(it => Change.add(:cooler(it)))
    + Case.all.map(it => Change.refit(continent.with_case(it)))
  changes.push(:remove(Item { part: :cooler(cooler) }))
  for change in changes {
    is_bare = build.after(change).machine.holder_of(:mount) is none
    said = told(build, change).filter(text => text.starts_with(chip.title))
    expect (said == ["{chip.title} is left with no cooler."]) == is_bare
  }
}
