// A set of sockets that's quick to combine, and can be a Map's key.
import ../catalog/sockets { Socket }

// It has a bit for each socket. They're in two halves, since a u64 is slow in a browser.
pub type SocketSet { low: u32, high: u32 }
  claim @high < 1 << (Socket.all.size - 32)

pub fn SocketSet.new() -> SocketSet {
  claim every it: Socket { not result.has(it) }

  SocketSet { low: 0, high: 0 }
}

pub fn SocketSet.has(self, socket: Socket) -> Bool {
  at = Int(socket)
  if at < 32 { (@low >> at) & 1 == 1 } else { (@high >> (at - 32)) & 1 == 1 }
}

pub fn SocketSet.plus(self, socket: Socket) -> SocketSet {
  claim every it: Socket { result.has(it) == (@has(it) or it == socket) }

  at = Int(socket)
  if at < 32 {
    SocketSet { ..self, low: @low | (u32(1) << at) }
  } else {
    SocketSet { ..self, high: @high | (u32(1) << (at - 32)) }
  }
}

pub fn SocketSet.of(sockets: [Socket]) -> SocketSet {
  claim every it: Socket { result.has(it) == sockets.has(it) }

  var set = SocketSet()
  for socket in sockets { set = set.plus(socket) }
  set
}

pub fn SocketSet.union(self, other: SocketSet) -> SocketSet {
  claim every it: Socket { result.has(it) == (@has(it) or other.has(it)) }

  SocketSet { low: @low | other.low, high: @high | other.high }
}

pub fn SocketSet.within(self, other: SocketSet) -> SocketSet {
  claim every it: Socket { result.has(it) == (@has(it) and other.has(it)) }

  SocketSet { low: @low & other.low, high: @high & other.high }
}

pub fn SocketSet.is_empty(self) -> Bool {
  claim result == (every it: Socket { not @has(it) })

  @low == 0 and @high == 0
}

test "it agrees with lists of sockets" (ours: List<Socket>, theirs: List<Socket>) {
  (first, second) = (SocketSet.of(ours), SocketSet.of(theirs))
  for socket in Socket.all {
    expect first.union(second).has(socket) == (ours.has(socket) or theirs.has(socket))
    expect first.within(second).has(socket) == (ours.has(socket) and theirs.has(socket))
  }
}
