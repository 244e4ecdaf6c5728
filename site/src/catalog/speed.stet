// How fast something runs: so many of it side by side, each at a rate. That's lanes and their MB/s
// for a card or a drive, cores and their MHz for a processor, and one channel's MT/s for memory.
pub data Speed { width: Size, rate: Size }

pub const off = Speed { width: 0, rate: 0 }
pub const sata = Speed { width: 1, rate: 600 }

// Each generation of PCIe doubles what a lane carries. The rates are rounded.
pub table Generation | number: Int | rate: Size {
  gen3               | 3           | 1000
  gen4               | 4           | 2000
  gen5               | 5           | 4000
}

pub fn pcie(generation: Generation, lanes: Size) -> Speed {
  Speed { width: lanes, rate: generation.rate }
}

pub fn channel(transfers: Size) -> Speed { Speed { width: 1, rate: transfers } }

pub fn Speed.total(self) -> Int { @width * @rate }
pub fn Speed.is_off(self) -> Bool { @width == 0 }

// Both ends of a link settle on the fewer lanes and the older generation. So eight fast lanes still
// halve a card that was made for sixteen slow ones.
pub fn Speed.held_to(self, cap: Speed) -> Speed {
  claim (result == self) == (@width <= cap.width and @rate <= cap.rate)

  Speed { width: min(@width, cap.width), rate: min(@rate, cap.rate) }
}

expect pcie(:gen4, 16).held_to(pcie(:gen5, 8)) == pcie(:gen4, 8)
expect pcie(:gen5, 4).held_to(pcie(:gen3, 16)).total() == 4000
expect sata.held_to(off).is_off()
