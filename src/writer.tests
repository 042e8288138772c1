import random
import ./boards { Fill }
import ./bus { Region, Waits }
import ./glitches { Dropout, Glitchy, Smudge }
import ./image { Image }
import ./prober { Coverage }
import ./restoration { Refusal, SavedGame }
import ./scheme { Register, Save, Source, Span }
import ./sim/cartridge { Cartridge, Condition, Meter }
import ./sim/mystery { random_image }

fn plan_for(
  edit cartridge: Cartridge,
  save: [u8],
  coverage: Coverage = :every_scheme,
) -> Restoration {
  backup = with Bus = edit cartridge { prober.dump(coverage) }
  restoration.plan(backup, SavedGame { rom: backup.image.rom(), save })
}

fn other_save(seed: Int = 0) -> List<u8> { random.stream(seed, 2).bytes(bus.page_size) }

// Backs up and restores over clean contacts, and checks what has to be true of every such restore.
// Returns the cycles that came after the backup.
fn restore_onto(
  image: Image,
  save: [u8],
  condition: Condition = Condition {},
  coverage: Coverage = :every_scheme,
) -> Meter {
  var cartridge = Cartridge(image, condition)
  plan = plan_for(edit cartridge, save, coverage)
  before = cartridge.meter
  changed = with Bus = edit cartridge { restore(plan) }

  expect cartridge.image == Image { ..image, save }
  expect changed == reader.every_offset.count(offset => save[offset] != image.bytes(:save)[offset])
  expect changed == 0 or cartridge.latches == Latches {}
  Meter {
    reads: cartridge.meter.reads - before.reads,
    writes: cartridge.meter.writes - before.writes,
    resets: cartridge.meter.resets - before.resets,
  }
}

// Restores the save, unless a quick dump leaves it in doubt by taking it for padding in the window.
fn is_within_reach(image: Image, save: [u8], condition: Condition, coverage: Coverage) -> Bool {
  _ = restore_onto(image, save, condition, coverage) catch Refusal.out_of_reach {
    backup = with Bus = Cartridge(image, condition) { prober.dump(coverage) }
    expect coverage == :simplest_scheme and image.scheme.save?.at == bus.window
    expect backup.evidence.remaining.any(other => other.save != image.scheme.save)
    return false
  }

  true
}

test "any board with a save takes another, however it's padded" (
  board: Scheme,
  fills: List<Fill>,
  save_fill: Fill,
  rom_waits: Waits,
  save_waits: Waits,
  coverage: Coverage,
  seed: Int,
) {
  set_time_limit(120s)
  scheme = Scheme { ..board, save: board.save else Save { at: :x6000, gate: :key } }
  image = boards.padded_image(scheme, fills, save_fill, seed)
  condition = Condition { rom_waits, save_waits, noise_seed: seed }
  _ = is_within_reach(image, other_save(seed), condition, coverage)
}

test "a blank save among unused banks is out of a quick dump's reach, but not a full one's" {
  save = Save { at: :x8000, gate: :register_bit }
  board = Scheme { banks: 2, fixed_bank: :first, register: boards.mirrored, save }
  image = boards.padded_image(board, [])
  expect not is_within_reach(image, other_save(), Condition {}, :simplest_scheme)
  expect is_within_reach(image, other_save(), Condition {}, :every_scheme)
}

test "a register that shares the save's addresses doesn't shut it out, behind any gate" {
  set_time_limit(120s)
  (span, save) = each(
    (Span.x2000, Save { at: :x2000, gate: :always_open }),
    (Span.x4000, Save { at: :x4000, gate: :key }),
    (Span.x6000, Save { at: :x6000, gate: :register_bit }),
    (Span.x8000, Save { at: :x8000, gate: :register_bit }),
    (Span.upper_half, Save { at: :x8000, gate: :register_bit }),
  )

  register = Register { ..boards.by_data, at: span, source: each(Source.all) }
  _ = restore_onto(random_image(Scheme { ..boards.keyed, banks: 2, register, save }), other_save())
}

test "a save that already matches costs no bus cycle" {
  image = random_image(boards.keyed)
  expect restore_onto(image, image.bytes(:save)) == Meter {}
}

test "a gate is opened again only after a write that closes it" {
  (at, batches) = each((Region.x6000, 1), (:x2000, 3))
  var image =
    random_image(Scheme { ..boards.keyed, banks: 2, save: Save { at, gate: :register_bit } })
  var save = List.filled(bus.page_size, u8(0xff))
  image.save = save
  save[10..15].copy_from([0x80, 0x00, 0x81, 0x7f, 0x01])

  // The read-back opens it twice more, and one last reset closes it.
  expect restore_onto(image, save)
    == Meter { reads: 2 * 8192 + 4, writes: 5 + batches + 2, resets: batches + 2 + 1 }
}

// A board for each way to open a save. On the last two, a write to it can also close it.
fn each_gate() -> Scheme {
  save = each(
    boards.open_save,
    Save { at: :x4000, gate: :key },
    Save { at: :x2000, gate: :register_bit },
    Save { at: :x8000, gate: :register_bit },
  )

  register = Register { ..boards.by_data, at: if save.at == :x8000 { :upper_half } else { :x2000 } }
  Scheme { ..boards.keyed, banks: 2, register, save }
}

fn clean_plan(image: Image, save: [u8]) -> Restoration {
  var cartridge = Cartridge(image)
  plan_for(edit cartridge, save)
}

// Returns whether it succeeded, and the cartridge as it was left.
fn restore_with(dropout: Dropout, image: Image, plan: Restoration) -> (Bool, Cartridge) {
  var glitchy = Glitchy(image, dropout)
  changed: Size? = with Bus = edit glitchy { restore(plan) } catch PartlyWritten(_) { none }
  expect glitchy.inner.latches == Latches {}
  (changed is not none, glitchy.inner)
}

test "a dropout during any write fails the restore, or leaves the save right" {
  set_time_limit(120s)
  image = random_image(each_gate())
  var save = copy image.bytes(:save)
  save[..3].copy_from([0x01, 0x82, 0x03])
  plan = clean_plan(image, save)
  writes = restore_onto(image, save).writes
  var failures = 0
  for pin in bus.pins {
    for write in 0..writes {
      (is_restored, left) = restore_with(Dropout { pin, on: :write(write) }, image, plan)
      if is_restored { expect left.image.save == save } else { failures += 1 }
    }
  }

  expect failures > 0
}

test "a read that misses fails the restore, and isn't tried again" {
  image = random_image(each_gate())

  // The first and the last read of each pass, and those that see whether the save answers. An open
  // data pin shows on a 0 that's pulled up, and on a 1 that's pulled down.
  (byte, reads) = each((u8(0), [0, 2, 8193, 8194]), (0xff, [1, 8195, 8196, 16387]))
  plan = clean_plan(image, List.filled(bus.page_size, byte))
  for read in reads {
    (is_restored, left) = restore_with(Dropout { pin: :data(0), on: :read(read) }, image, plan)
    expect not is_restored and left.image.save == plan.wanted
    expect left.meter.reads <= 2 * 8192 + 4
  }
}

test "a gate that stays shut for one pass doesn't pass for a blank save" {
  image = random_image(boards.keyed)
  (blank, opener) = (each(u8(0), 0xff), each(1, 2))
  plan = clean_plan(image, List.filled(bus.page_size, blank))
  dropout = Dropout { pin: :data(0), on: :write(plan.changes().size + opener) }
  expect not restore_with(dropout, image, plan).0
}

test "a contact that gets dirty after the backup fails the restore, or leaves the save right" (
  smudge: Smudge,
  seed: Int,
) {
  set_time_limit(120s)
  image = random_image(each_gate(), seed)
  plan = clean_plan(image, other_save(seed))
  dirt = smudge.up_to(percent: 0.03)
  var cartridge = Cartridge(image, Condition { dirt: [dirt], noise_seed: seed })
  changed: Size? = with Bus = edit cartridge { restore(plan) } catch PartlyWritten(_) { none }
  expect cartridge.latches == Latches {}
    and (changed is none or cartridge.image.save == plan.wanted)
}
