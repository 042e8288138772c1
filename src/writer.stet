// Writes a saved game to the cartridge, and reads it back.
import ./bus { Bus, PageBytes, Write }
import ./probe { Probe, latches_after }
import ./reader
import ./restoration { Restoration, leaves_open }
import ./scheme { Latches, Scheme }

pub data PartlyWritten {}

// The opener, and then only changes, each of which lands on the save under every scheme.
pub spec fn is_batch(writes: [Write], plan: Restoration) -> Bool {
  opening = plan.opener.writes.size
  writes.size >= opening
    and writes[..opening] == plan.opener.writes
    and every i in opening..writes.size {
      plan.calls_for(writes[i]) and leaves_open(writes[..i], plan.region, plan.schemes)
    }
}

spec fn was_read_as(plan: Restoration, bytes: PageBytes) -> Bool {
  every offset, byte in bytes { reader.both_pulls_gave(plan.region.address(offset), byte) }
}

// Returns how many bytes were changed.
pub fn restore(plan: Restoration) -> Size {
  claim never uses Bus.write except [Probe.send]
  claim before Probe.send(sent) { is_batch(sent.writes, plan) }

  // It succeeds only if every byte was read as the file's, after the last write to the save.
  claim if succeeds {
    after Probe.send(sent) returned _ { sent == plan.opener or was_read_as(plan, plan.wanted) }
  }

  claim if succeeds {
    plan.current == plan.wanted or was_read_as(plan, plan.wanted)
  }

  claim if succeeds {
    reader.read_byte never failed and reader.confirm never failed
  }

  claim if plan.current == plan.wanted {
    succeeds and Bus.read never called and Bus.write never called and Bus.reset never called
  }

  // Whatever happens, the last cycle is a reset.
  claim after Bus.write returned _ { Bus.reset called }
  claim after Bus.read returned _ { Bus.reset called }

  changes = plan.changes()
  if changes.is_empty() { return 0 }

  write_changes(plan, changes)
  is_restored = (read_back(plan) == plan.wanted) catch reader.Unsteady(_) { false }
  Bus.reset()  // This closes any gate.
  if not is_restored { fail PartlyWritten {} }
  changes.size
}

// A register that shares the save's addresses is loaded by these writes too, and that can close the
// gate. So they go in batches, each with a reset and the opener ahead of it. Without the reset, the
// opener itself could land on the save.
fn write_changes(plan: Restoration, changes: [Write]) {
  proved require every change in changes { plan.calls_for(change) }
  claim before Probe.send(sent) { is_batch(sent.writes, plan) }

  var batch = copy plan.opener
  for i, change in changes {
    // The save is open for the next change, or the batch would have been sent.
    invariant is_batch(batch.writes, plan) and leaves_open(batch.writes, plan.region, plan.schemes)

    batch.writes.push(change)
    if i == changes.size - 1 or plan.schemes.any(scheme => closes_gate(scheme, change)) {
      batch.send()
      batch = plan.opener
    }
  }
}

const open_gates = Latches { register: scheme.gate_bit, is_unlocked: true }

// Whether a write that lands on the save hides it from the next one.
fn closes_gate(scheme: Scheme, write: Write) -> Bool {
  spec region = bus.region_of(write.address)
  claim every latches: Latches {
    if scheme.exposes_save(latches, region) {
      result == not scheme.exposes_save(scheme.after(latches, write), region)
    }
  }

  not scheme.exposes_save(scheme.after(open_gates, write), bus.region_of(write.address))
}

// As in a dump, the save is opened afresh for each pull, and the two passes have to agree. But it
// isn't timed again, since that would take a miss for a slow chip.
fn read_back(plan: Restoration) -> PageBytes {
  claim before Probe.send(sent) { sent == plan.opener }
  claim before reader.skim { Probe.send returned _ }
  claim before reader.confirm {
    after reader.skim returned _ { Probe.send returned _ }
  }

  claim if succeeds { was_read_as(plan, result) }

  plan.opener.send()
  _ = reader.read_byte(plan.region.start, plan.waits)  // Silence would pass for a page of FF.
  bytes = reader.skim(plan.region, reader.every_offset, plan.waits)
  plan.opener.send()
  reader.confirm(plan.region, reader.every_offset, plan.waits, bytes)
  prove every i, offset in reader.every_offset { offset == i }
  bytes
}
