// A probe is a reset followed by some writes. The only other write is `stray.put_back`. A restore
// sends its batches this way too, and only they are meant to land on the save.
//
// A probe is *harmless* if none of its writes lands on the save over clean contacts. It's *safe* if
// it also tolerates dropouts, and only then may it be sent.
import ./bus { Bus, Pin, Region, Write }
import ./scheme { Latches, Page, Scheme }

pub data Probe { writes: List<Write> = [] }

pub spec fn latches_after(scheme: Scheme, writes: [Write]) -> Latches {
  last = writes.last() else return Latches {}
  scheme.after(latches_after(scheme, writes[..writes.size - 1]), last)
}

// No write lands on the save, even where an earlier one has opened it.
pub spec fn spares_save(scheme: Scheme, writes: [Write]) -> Bool {
  every i, write in writes {
    not scheme.exposes_save(latches_after(scheme, writes[..i]), bus.region_of(write.address))
  }
}

pub spec fn is_harmless_under_all(probe: Probe, schemes: [Scheme]) -> Bool {
  every scheme in schemes { spares_save(scheme, probe.writes) }
}

// No number of clean reads shows that a contact won't drop out during a write. So even if this pin
// does, on any of the writes, none that could open the save's gate precedes one that could reach
// it.
pub spec fn spares_gated_save(scheme: Scheme, writes: [Write], pin: Pin) -> Bool {
  every i, write in writes {
    if could_reach(scheme, write, pin) {
      every earlier in writes[..i] { not could_open(scheme, earlier, pin) }
    }
  }
}

pub spec fn tolerates_dropouts_under_all(probe: Probe, schemes: [Scheme]) -> Bool {
  every scheme in schemes {
    every pin: Pin { spares_gated_save(scheme, probe.writes, pin) }
  }
}

pub spec fn is_safe_under_all(probe: Probe, schemes: [Scheme]) -> Bool {
  is_harmless_under_all(probe, schemes) and tolerates_dropouts_under_all(probe, schemes)
}

fn could_reach(scheme: Scheme, write: Write, pin: Pin) -> Bool {
  save = scheme.save else return false
  bus.region_of(write.address) == save.at or bus.region_of(write.with_open(pin).address) == save.at
}

pub fn could_open(scheme: Scheme, write: Write, pin: Pin) -> Bool {
  opens_gate(scheme, write) or opens_gate(scheme, write.with_open(pin))
}

fn opens_gate(scheme: Scheme, write: Write) -> Bool {
  scheme.save is some(save)
    and save.gate != :always_open
    and scheme.exposes_save(scheme.after(Latches {}, write), save.at)
}

// Returns the page that a region shows after this probe, if the board has this scheme.
pub fn Probe.page_at(self, scheme: Scheme, region: Region) -> Page? {
  claim result == scheme.page_at(latches_after(scheme, @writes), region)

  var latches = Latches {}
  for i, write in @writes {
    invariant latches == latches_after(scheme, @writes[..i])

    latches = scheme.after(latches, write)
  }

  scheme.page_at(latches, region)
}

pub fn Probe.is_safe(self, schemes: [Scheme]) -> Bool {
  claim result == is_safe_under_all(self, schemes)

  @hazard(schemes) is none
}

// Why a probe isn't safe.
pub type Unsafe = lands_on_save | lands_after_dropout

pub fn Probe.hazard(self, schemes: [Scheme]) -> Unsafe? {
  claim (result is none) == is_safe_under_all(self, schemes)

  if not @is_harmless(schemes) { return :lands_on_save }
  if @tolerates_dropouts(schemes) { none } else { :lands_after_dropout }
}

fn Probe.is_harmless(self, schemes: [Scheme]) -> Bool {
  claim result == is_harmless_under_all(self, schemes)

  schemes.all(scheme => @is_harmless_under(scheme))
}

fn Probe.is_harmless_under(self, scheme: Scheme) -> Bool {
  claim result == spares_save(scheme, @writes)

  var latches = Latches {}
  for i, write in @writes {
    invariant latches == latches_after(scheme, @writes[..i])

    if scheme.exposes_save(latches, bus.region_of(write.address)) { return false }
    latches = scheme.after(latches, write)
  }

  true
}

fn Probe.tolerates_dropouts(self, schemes: [Scheme]) -> Bool {
  claim result == tolerates_dropouts_under_all(self, schemes)

  schemes.all(scheme => bus.pins.all(pin => @tolerates_dropout(scheme, pin)))
}

fn Probe.tolerates_dropout(self, scheme: Scheme, pin: Pin) -> Bool {
  claim result == spares_gated_save(scheme, @writes, pin)

  // A peek can have hundreds of writes, so they aren't compared in pairs.
  latest = @writes.find_last_where(write => could_reach(scheme, write, pin)) else return true
  not @writes[..latest].any(earlier => could_open(scheme, earlier, pin))
}

pub fn Probe.send(self) {
  // The board gets just what was judged: one reset, and then these writes in order.
  claim before Bus.reset { Bus.write never called }
  claim before Bus.write(address, value) {
    Bus.reset called and @writes.get(Bus.write.calls.size) == Write { address, value }
  }

  claim Bus.reset called and Bus.write.calls.size == @writes.size

  Bus.reset()
  for write in @writes { Bus.write(write.address, write.value) }
}
