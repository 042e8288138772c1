// A probe is a reset followed by some writes. Nothing else ever writes to the cartridge.
import ./bus { Bus, Region, Write }
import ./scheme { Latches, Page, Scheme }

pub data Probe { writes: List<Write> = [] }

pub spec fn latches_after(scheme: Scheme, writes: [Write]) -> Latches {
  last = writes.last() else return Latches {}
  scheme.after(latches_after(scheme, writes[..writes.size - 1]), last)
}

// No write lands on the save, even where an earlier one has opened it.
pub spec fn spares_save(scheme: Scheme, writes: [Write]) -> Bool {
  every i, write in writes {
    not scheme.exposes_save(latches_after(scheme, writes[..i]), bus.region_of(write.address))
  }
}

pub spec fn is_harmless_under_all(probe: Probe, schemes: [Scheme]) -> Bool {
  every scheme in schemes { spares_save(scheme, probe.writes) }
}

// Returns the page that a region shows after this probe, if the board has this scheme.
pub fn Probe.page_at(self, scheme: Scheme, region: Region) -> Page? {
  claim result == scheme.page_at(latches_after(scheme, @writes), region)

  var latches = Latches {}
  for i, write in @writes {
    invariant latches == latches_after(scheme, @writes[..i])

    latches = scheme.after(latches, write)
  }

  scheme.page_at(latches, region)
}

pub fn Probe.is_harmless(self, schemes: [Scheme]) -> Bool {
  claim result == is_harmless_under_all(self, schemes)

  schemes.all(scheme => @is_harmless_under(scheme))
}

fn Probe.is_harmless_under(self, scheme: Scheme) -> Bool {
  claim result == spares_save(scheme, @writes)

  var latches = Latches {}
  for i, write in @writes {
    invariant latches == latches_after(scheme, @writes[..i])

    if scheme.exposes_save(latches, bus.region_of(write.address)) { return false }
    latches = scheme.after(latches, write)
  }

  true
}

pub fn Probe.send(self) {
  // The board gets just what was judged: one reset, and then these writes in order.
  claim before Bus.reset { Bus.write never called }
  claim before Bus.write(address, value) {
    Bus.reset called and @writes.get(Bus.write.calls.size) == Write { address, value }
  }

  claim Bus.reset called and Bus.write.calls.size == @writes.size

  Bus.reset()
  for write in @writes { Bus.write(write.address, write.value) }
}
