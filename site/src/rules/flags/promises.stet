// What follows from the claims on `flags_on`, for the people who rely on the flags.
part of flags

// Nobody is told of a speed for one stick that another in the computer couldn't keep up with.
pub proof fn no_stick_outruns_another(machine: Machine, one: Seated, other: Seated) {
  require machine.seated.has(one) and machine.seated.has(other) and flags_on(machine, one) returns _
  claim if one.item.part is :memory(_) and other.item.part is :memory(stick) {
    speed_of(machine, one).rate <= stick.transfers
  }
}

// Nobody is told that two sticks on one channel, with the other empty, carry more between them than
// either would alone.
pub proof fn one_channel_never_counts_twice(machine: Machine, one: Seated, other: Seated) {
  require machine.seated.has(one) and machine.seated.has(other) and take_turns(machine, one, other)
  require flags_on(machine, one) returns _ and flags_on(machine, other) returns _
  claim speed_of(machine, one).rate + speed_of(machine, other).rate
    <= one.item.part.full_speed().rate

  prove take_turns(machine, other, one)
  prove speed_of(machine, one).rate <= one.item.part.full_speed().rate / 2
  prove speed_of(machine, other).rate <= one.item.part.full_speed().rate / 2
}

// No lane is given out twice. M.2 A isn't counted, since it has four lanes of its own.
pub proof fn lanes_never_count_twice(machine: Machine, cpu: Seated, chip: Processor) {
  require machine.chassis.board == :continent
  require machine.seated.has(cpu) and cpu.item.part == :processor(chip)
  require every one in machine.seated { flags_on(machine, one) returns _ }
  claim lanes_used(machine, :slot1) + lanes_used(machine, :slot3) + lanes_used(machine, :m2b)
    <= chip.lanes.width

  keeps_to_its_limits(machine, cpu, chip, :slot1)
  keeps_to_its_limits(machine, cpu, chip, :slot3)
  keeps_to_its_limits(machine, cpu, chip, :m2b)
  prove cpu.uses(:cpu)
}

// A split takes the place of the board's shares, but never lets off a part that one of them slows.
pub proof fn split_hides_no_share(machine: Machine, one: Seated, share: Share) {
  require machine.chassis.board.shares().has(share)
  require machine.seated.has(one) and flags_on(machine, one) returns _
  claim if one.uses(share.affected) and split_leaves(machine, share.affected) is not none {
    not is_felt(one.item, share.cap) or not flags_on(machine, one).is_empty()
  }

  if one.uses(share.affected) and split_leaves(machine, share.affected) is some(cap) {
    // A split never leaves more than the share would, so the processor's flag covers it.
    prove cap.width <= share.cap.width and cap.rate <= share.cap.rate
    is_fed_by_processor(machine, one, share.affected)
    prove feed(machine, :ember, one) == cap
  }
}

// Nor does a split ever slow a part without a flag.
pub proof fn split_is_never_hidden(machine: Machine, one: Seated, socket: Socket) {
  require machine.seated.has(one) and one.uses(socket) and flags_on(machine, one) returns _
  claim if split_leaves(machine, socket) is some(cap) and is_felt(one.item, cap) {
    not flags_on(machine, one).is_empty()
  }

  if split_leaves(machine, socket) is some(cap) {
    is_fed_by_processor(machine, one, socket)
    prove feed(machine, :ember, one) == cap
  }
}

// Nothing but its cooler slows a processor, so that's the very speed that the page gives for it.
pub proof fn cooler_sets_processor_speed(
  machine: Machine,
  one: Seated,
  other: Seated,
  chip: Processor,
  cooler: Cooler,
) {
  require machine.seated.has(one) and one.item.part == :processor(chip)
  require machine.seated.has(other) and other.item.part == :cooler(cooler)
  require flags_on(machine, one) returns _
  claim is_throttled(speed_of(machine, one), chip, cooler)

  only_heat_slows_a_processor(machine, one)
  prove every it in machine.seated {
    if it.item.part is :cooler(_) { it.item == other.item }
  } by {
    has_one_cooler(machine, it, other)
  }
}

// Heat never stops a processor, and paying for a stronger cooler never makes one slower.
pub proof fn more_cooling_never_hurts(chip: Processor, weak: Cooler, strong: Cooler) {
  require weak.cools <= strong.cools < chip.watts
  claim 0 < throttled(chip, weak).total() <= throttled(chip, strong).total()
}
