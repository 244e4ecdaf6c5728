// A processor slows down under a cooler that can't take away all of its heat.
part of flags

fn heat_limits(machine: Machine, one: Seated) -> List<Limit> {
  claim every limit in result { is_fair(machine, one, limit) }
  claim every other in machine.seated {
    if (one.item.part, other.item.part) is (:processor(chip), :cooler(cooler))
        and cooler.cools < chip.watts {
      any limit in result {
        limit.cause == :heat(other.item)
          and is_throttled(limit.cap, chip, cooler)
          and is_felt(limit.item, limit.cap)
      }
    }
  }

  :processor(chip) = one.item.part else return []
  machine.seated.filter_map(other => {
    :cooler(cooler) = other.item.part else return none
    if cooler.cools >= chip.watts { return none }
    Limit {
      item: one.item,
      socket: one.seat.socket,
      cap: throttled(chip, cooler),
      cause: :heat(other.item),
    }
  })
}

fn throttled(chip: Processor, cooler: Cooler) -> Speed {
  proved require cooler.cools < chip.watts
  claim is_throttled(result, chip, cooler)
  claim never panics

  Speed { width: chip.cores, rate: chip.mhz - 10 * (chip.watts - cooler.cools) }
}
