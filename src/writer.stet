// Writes a saved game to the cartridge, and reads it back.
import ./bus { Bus, PageBytes, Write }
import ./reader
import ./restoration { Restoration }
import ./scheme { Latches, Scheme }

pub data PartlyWritten {}

// Returns how many bytes were changed.
pub fn restore(plan: Restoration) -> Size {
  changes = plan.changes()
  if changes.is_empty() { return 0 }

  write_changes(plan, changes)
  is_restored = (read_back(plan) == plan.wanted) catch reader.Unsteady(_) { false }
  Bus.reset()  // This closes any gate.
  if not is_restored { fail PartlyWritten {} }
  changes.size
}

// A register that shares the save's addresses is loaded by these writes too, and that can close the
// gate. So they go in batches, each with a reset and the opener ahead of it. Without the reset, the
// opener itself could land on the save.
fn write_changes(plan: Restoration, changes: [Write]) {
  var batch = copy plan.opener
  for i, change in changes {
    batch.writes.push(change)
    if i == changes.size - 1 or plan.schemes.any(scheme => closes_gate(scheme, change)) {
      batch.send()
      batch = plan.opener
    }
  }
}

const open_gates = Latches { register: scheme.gate_bit, is_unlocked: true }

// Whether a write that lands on the save hides it from the next one.
fn closes_gate(scheme: Scheme, write: Write) -> Bool {
  not scheme.exposes_save(scheme.after(open_gates, write), bus.region_of(write.address))
}

// As in a dump, the save is opened afresh for each pull, and the two passes have to agree. But it
// isn't timed again, since that would take a miss for a slow chip.
fn read_back(plan: Restoration) -> PageBytes {
  plan.opener.send()
  _ = reader.read_byte(plan.region.start, plan.waits)  // Silence would pass for a page of FF.
  bytes = reader.skim(plan.region, reader.every_offset, plan.waits)
  plan.opener.send()
  reader.confirm(plan.region, reader.every_offset, plan.waits, bytes)
  bytes
}
