import ../catalog/cases { Case }
import ../catalog/supplies { Supply }
import ./helpers {
  Step, build_from, built, continent, crowded_then, harbor, mainland, move, no_trouble, pick,
  scattered, take_step,
}

fn sockets(build: Build, part: Part) -> List<Socket> {
  build.machine.find(Item { part })?.sockets() else []
}

test "a new part goes where it costs no speed" {
  build = built(mainland, [
    :card(:courier), :card(:marlin), :drive(:hare), :drive(:gazelle), :drive(:granary),
  ])
  expect sockets(build, :card(:marlin)) == [:slot1, :eight1]
  expect build.trouble() == no_trouble
  expect built(continent, [:card(:courier), :card(:marlin), :memory(:ledger), :memory(:ledger)])
      .trouble()
    == no_trouble
}

test "a thick card moves what it would cover, if that has somewhere to go" {
  var build = built(harbor, [:card(:pigeon), :drive(:satchel)])
  move(edit build, :drive(:satchel), :sata4)
  build.add(:card(:orca))
  expect sockets(build, :card(:orca)) == [:slot1, :eight1, :eight2, :eight3]
  expect sockets(build, :card(:pigeon)) == [:slot4]
  expect sockets(build, :drive(:satchel)) == [:bay1, :sata1, :power1]
}

test "a new part waits rather than put another out, and is seated when there's room" {
  var build = built(harbor, [:cooler(:brook), :card(:orca)])
  expect build.bench == [Item { part: :card(:orca) }]
  build.add(:cooler(:breeze))
  expect build.bench == [] and build.items().size == 2
}

test "a drive waits for a plug" {
  var build = built(mainland, [Part.drive(:satchel); 4])
  expect build.bench == [Item { part: :drive(:satchel), number: 4 }]
  build.remove(Item { part: :drive(:satchel), number: 2 })
  expect build.bench == []
}

test "moving onto a taken socket swaps, and moving onto a covered one is refused" {
  var build = built(harbor, [:drive(:hare), :drive(:gazelle), :card(:marlin), :card(:lark)])
  move(edit build, :drive(:gazelle), :m2a)
  expect (sockets(build, :drive(:gazelle)), sockets(build, :drive(:hare))) == ([:m2a], [:m2b])
  before = copy build
  expect move(edit build, :card(:lark), :slot2) fails :covered(Item { part: :card(:marlin), .. })
  expect build == before
}

test "a smaller supply benches a card and leaves the other parts where they were put" {
  var build = built(mainland, [:card(:orca), :drive(:hare)])
  move(edit build, :drive(:hare), :m2b)
  build.refit(Chassis { ..mainland, supply: :spark })
  expect build.bench == [Item { part: :card(:orca) }] and sockets(build, :drive(:hare)) == [:m2b]
  build.refit(mainland)
  expect build.bench == []
}

test "a card whose plug the new supply lacks gets another plug, and keeps its slot" {
  code = "townhouse.harbor.thunder_hare.1.m2b_octopus.1.slot1.power4_marlin.1.slot4.eight3"
  var build = build_from(code)
  build.refit(Chassis { ..build.machine.chassis, supply: :spark })
  expect sockets(build, :card(:octopus)) == [:slot1, :power1]
  expect sockets(build, :card(:marlin)) == [:slot4, :eight1]
}

test "a full build takes no more, but can still swap its processor" {
  var build = built(mainland, [Part.processor(:ember)] + [Part.drive(:hare); 40])
  build.add(:processor(:blaze))
  expect build.items().size == 30 and sockets(build, :processor(:blaze)) == [:cpu]
}

test "no step leaves a part waiting that has room" (steps: List<Step>) {
  set_time_limit(120s)
  var build = crowded_then([])
  for step in steps {
    take_step(edit build, step)
    var trial = copy build.machine
    for item in build.bench { expect not seat_best(edit trial, item) }
  }
}

test "no step loses or repeats a part" (steps: List<Step>) {
  set_time_limit(120s)
  var build = crowded_then([])
  for step in steps {
    var expected = build.items()
    match step {
      :add(part) if build.can_add(part) => {
        expected.retain(item => not replaces(part, item.part))
        expected.push(build.next_item(part))
      }
      :remove(number) => expected.retain(item => item != pick(build, number))
      else => {}
    }

    take_step(edit build, step)
    titles = build.items().map(item => item.title())
    expect titles.sorted() == expected.map(item => item.title()).sorted()
    expect Set.of(titles).size == titles.size
  }
}

// Each other case or supply that leaves the board as it is.
fn refits_of(now: Chassis) -> List<Chassis> {
  refits =
    Supply.all.map(supply => Chassis { ..now, supply }) + Case.all.map(case => now.with_case(case))
  refits.filter(it => it.board == now.board and it != now)
}

test "a new case or supply takes no part out of a socket that it could have kept" {
  set_time_limit(120s)
  for seed in 0..500 {
    // The next test shows that a bench makes no difference to these parts.
    before = scattered(u32(seed)).machine
    for chassis in refits_of(before.chassis) {
      after = Build { machine: before }.after(:refit(chassis)).machine
      for now in after.seated {
        had = before.find(now.item)?.sockets() else panic("a part came from nowhere")
        for i, socket in had {
          if now.uses(socket) { continue }
          var kept = now.sockets(), trial = Build { machine: after }
          kept[i] = socket
          trial.machine.unseat(now.item)
          expect not trial.seat_at(now.item, kept)
        }
      }
    }
  }
}

test "in a new case or with a new supply, a benched part takes only the room that's left" {
  set_time_limit(120s)
  for seed in 0..500 {
    before = scattered(u32(seed))
    for chassis in refits_of(before.machine.chassis) {
      after = before.after(:refit(chassis))
      alone = Build { machine: before.machine }.after(:refit(chassis))
      expect after.machine.seated.filter(one => not before.bench.has(one.item))
        == alone.machine.seated

      var trial = copy after.machine
      for item in after.bench { expect not seat_best(edit trial, item) }
    }
  }
}
