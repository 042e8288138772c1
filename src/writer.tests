import random
import ./boards { Fill }
import ./bus { Region, Waits }
import ./image { Image }
import ./prober { Coverage }
import ./restoration { SavedGame }
import ./scheme { Register, Save, Source, Span }
import ./sim/cartridge { Cartridge, Condition, Meter }
import ./sim/mystery { random_image }

fn plan_for(
  edit cartridge: Cartridge,
  save: [u8],
  coverage: Coverage = :every_scheme,
) -> Restoration {
  backup = with Bus = edit cartridge { prober.dump(coverage) }
  restoration.plan(backup, SavedGame { rom: backup.image.rom(), save })
}

fn other_save(seed: Int = 0) -> List<u8> { random.stream(seed, 2).bytes(bus.page_size) }

// Backs up and restores over clean contacts, and checks what has to be true of every such restore.
// Returns the cycles that came after the backup.
fn restore_onto(
  image: Image,
  save: [u8],
  condition: Condition = Condition {},
  coverage: Coverage = :every_scheme,
) -> Meter {
  var cartridge = Cartridge(image, condition)
  plan = plan_for(edit cartridge, save, coverage)
  before = cartridge.meter
  changed = with Bus = edit cartridge { restore(plan) }

  expect cartridge.image == Image { ..image, save }
  expect changed == reader.every_offset.count(offset => save[offset] != image.bytes(:save)[offset])
  expect changed == 0 or cartridge.latches == Latches {}
  Meter {
    reads: cartridge.meter.reads - before.reads,
    writes: cartridge.meter.writes - before.writes,
    resets: cartridge.meter.resets - before.resets,
  }
}

test "any board with a save takes another, however it's padded" (
  board: Scheme,
  fills: List<Fill>,
  save_fill: Fill,
  rom_waits: Waits,
  save_waits: Waits,
  coverage: Coverage,
  seed: Int,
) {
  set_time_limit(120s)
  scheme = Scheme { ..board, save: board.save else Save { at: :x6000, gate: :key } }
  image = boards.padded_image(scheme, fills, save_fill, seed)
  condition = Condition { rom_waits, save_waits, noise_seed: seed }
  _ = restore_onto(image, other_save(seed), condition, coverage)
}

test "a register that shares the save's addresses doesn't shut it out, behind any gate" {
  set_time_limit(120s)
  (span, save) = each(
    (Span.x2000, Save { at: :x2000, gate: :always_open }),
    (Span.x4000, Save { at: :x4000, gate: :key }),
    (Span.x6000, Save { at: :x6000, gate: :register_bit }),
    (Span.x8000, Save { at: :x8000, gate: :register_bit }),
    (Span.upper_half, Save { at: :x8000, gate: :register_bit }),
  )

  register = Register { ..boards.by_data, at: span, source: each(Source.all) }
  _ = restore_onto(random_image(Scheme { ..boards.keyed, banks: 2, register, save }), other_save())
}

test "a save that already matches costs no bus cycle" {
  image = random_image(boards.keyed)
  expect restore_onto(image, image.bytes(:save)) == Meter {}
}

test "a gate is opened again only after a write that closes it" {
  (at, batches) = each((Region.x6000, 1), (:x2000, 3))
  var image =
    random_image(Scheme { ..boards.keyed, banks: 2, save: Save { at, gate: :register_bit } })
  var save = List.filled(bus.page_size, u8(0xff))
  image.save = save
  save[10..15].copy_from([0x80, 0x00, 0x81, 0x7f, 0x01])

  // The read-back opens it twice more, and one last reset closes it.
  expect restore_onto(image, save)
    == Meter { reads: 2 * 8192 + 4, writes: 5 + batches + 2, resets: batches + 2 + 1 }
}
