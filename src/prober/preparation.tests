import /src/boards { Fill, padded_image }
import /src/glitches { Dropout, Glitchy }
import /src/scheme { Register, Save, Scheme }
import /src/sim/cartridge { Cartridge, Condition, Dirt }
import /src/sim/mystery { random_image }

// --- Dirt that the check finds ---

test "nothing is written over a dirty contact" {
  dirt = Dirt { pin: bus.pins[each(0..24)], percent: 10.0 }
  var cartridge = Cartridge(random_image(boards.keyed), Condition { dirt: [dirt] })
  with Bus = edit cartridge { expect dump() fails contacts.Fault.suspect([dirt.pin]) }
  expect cartridge.meter.writes == 0
}

test "a peek writes nothing over a dirty contact" {
  (image, asked) = (random_image(boards.keyed), request_for("8000 2000=03"))
  pin = bus.pins[each(0..24)]
  var cartridge = Cartridge(image, Condition { dirt: [Dirt { pin, percent: each(10.0, 100.0) }] })
  with Bus = edit cartridge { expect peek(asked) fails contacts.Fault(_) }
  expect cartridge.meter.writes == 0
}

// --- Faint dirt ---

// The runs that write. A restore begins with a dump.
type Writing = dump | peek

// Returns whether the run ended without a failure. No scheme has a save where the peek writes.
fn finishes(run: Writing) -> Bool {
  match run {
    :dump => _ = dump() catch _ { return false }
    :peek => _ = peek(request_for("8000 C000=03")) catch _ { return false }
  }

  true
}

fn padded_rom(scheme: Scheme, fills: [Fill], has_vectors: Bool, seed: Int) -> Image {
  var image = padded_image(scheme, fills, seed: seed)
  if has_vectors {
    for edit bank in image.banks {
      bank[0x1ffa..].copy_from([0x10, 0xe0, 0x08, 0xe0, 0x00, 0xe0])
    }
  }

  image
}

// At this rate, 256 trials miss the pin about one time in four.
test "however a ROM is padded, any slightly dirty pin is noticed before the first write" (
  scheme: Scheme,
  fills: List<Fill>,
  has_vectors: Bool,
  seed: Int,
) {
  set_time_limit(120s)
  (image, run) = (padded_rom(scheme, fills, has_vectors, seed), each(Writing.all))
  for pin in bus.pins {
    condition = Condition { dirt: [Dirt { pin, percent: 0.5 }], noise_seed: seed }
    var cartridge = Cartridge(image, condition)
    expect not with Bus = edit cartridge { finishes(run) }
    expect cartridge.meter.writes == 0
  }
}

// Counts each pin's trials: the reads before the first write that its dropout would have changed.
type Tally { inner: Cartridge, trials: List<Int> = List.filled(bus.pins.size, 0) }

fn read_at_reset(image: Image, address: u16, pull: bus.Pull) -> u8 {
  page = image.scheme.page_at(scheme.Latches {}, bus.region_of(address))
    else return pull.applied_to(0, undriven: 0xff)
  image.bytes(page)[address % bus.page_size]
}

Tally is Bus {
  fn read(edit self, address: u16, waits: Waits, pull: bus.Pull) -> u8 {
    byte = with Bus = edit @inner { Bus.read(address, waits, pull) }
    if @inner.meter.writes > 0 { return byte }
    for i, pin in bus.pins {
      if_open = match pin {
        :address(bit) => read_at_reset(@inner.image, address | (u16(1) << bit), pull)
        :data(bit) => pull.applied_to(byte, undriven: u8(1) << bit)
      }

      if if_open != byte { @trials[i] += 1 }
    }

    byte
  }

  fn write(edit self, address: u16, value: u8) {
    with Bus = edit @inner { Bus.write(address, value) }
  }

  fn reset(edit self) {
    with Bus = edit @inner { Bus.reset() }
  }
}

// No number of runs could show odds this long, so they're worked out from the trials.
test "0.5% dirt on any pin gets as far as a write in under one run in a billion" (
  scheme: Scheme,
  fills: List<Fill>,
  has_vectors: Bool,
  run: Writing,
  seed: Int,
) {
  set_time_limit(120s)
  var tally = Tally { inner: Cartridge(padded_rom(scheme, fills, has_vectors, seed)) }
  expect with Bus = edit tally { finishes(run) }
  for trials in tally.trials { expect F64(0.995).pow(F64(trials)) < 1e-9 }
}

// This is the worst luck that a dirty contact can have: it spoils the two reads of every byte
// alike.
test "a pin that passes the check and then stays open is noticed before the first write" (
  scheme: Scheme,
  fills: List<Fill>,
  run: Writing,
  seed: Int,
) {
  set_time_limit(120s)
  image = padded_image(scheme, fills, seed: seed)
  var checked = Cartridge(image)
  with Bus = edit checked { contacts.check(:writing) }
  for pin in bus.pins {
    var glitchy = Glitchy(image, Dropout { pin, on: :run(checked.meter.reads, length: 1_000_000) })
    expect not with Bus = edit glitchy { finishes(run) }
    expect glitchy.inner.meter.writes == 0
  }
}

test "a dirty A14 that passes the check is noticed before the first write" {
  scheme = Scheme {
    banks: 4,
    fixed_bank: :last,
    register: Register { ..boards.mirrored, at: :x4000 },
    save: Save { at: :x4000, gate: :always_open },
  }

  // This noise once carried a write for 0000 onto the save.
  condition = Condition { dirt: [Dirt { pin: :address(14), percent: 0.04 }], noise_seed: 4373 }
  image = random_image(scheme)
  var cartridge = Cartridge(image, condition)
  with Bus = edit cartridge { expect dump() fails reader.Unsteady { .. } }
  expect cartridge.meter.writes == 0 and cartridge.image == image
}

test "two dropouts on the one byte that shows a pin don't spare it its trials" {
  var image = random_image(boards.plain)
  for edit bank in image.banks { bank.fill(0xff) }
  image.banks[1][0x1fff] = 0x42

  // This noise lets A0 through the check, and then spoils both of the first look's reads of FFFE.
  condition = Condition { dirt: [Dirt { pin: :address(0), percent: 0.8 }], noise_seed: 53397 }
  var cartridge = Cartridge(image, condition)
  with Bus = edit cartridge { expect dump() fails contacts.Fault.suspect([:address(0)]) }
  expect cartridge.meter.writes == 0
}

// --- Small chips, which are never written to ---

// Dumps with small chips allowed. No such dump writes anything, whether or not it ends.
fn small_chip_dump(
  image: Image,
  condition: Condition,
  coverage: Coverage = :every_scheme,
) -> Dump? {
  var cartridge = Cartridge(image, condition)
  outcome: Dump? = with Bus = edit cartridge { dump(coverage, allows_small_chip: true) } catch _ {
    none
  }

  expect cartridge.meter.writes == 0 and cartridge.image == image
  outcome
}

test "a dead pin that passes for a small chip is named, and doesn't rule out the real scheme" (
  scheme: Scheme,
  rom_waits: Waits,
  save_waits: Waits,
  coverage: Coverage,
  seed: Int,
) {
  set_time_limit(120s)
  dirt = Dirt { pin: :address(12), percent: 100.0 }
  condition = Condition { rom_waits, save_waits, dirt: [dirt], noise_seed: seed }
  found =
    small_chip_dump(random_image(scheme, seed), condition, coverage) else panic("it was refused")
  expect found.unchecked_pins == [dirt.pin] and found.evidence.remaining.has(scheme)
}

test "a slightly dirty pin is noticed on a small chip too, however it's padded" {
  set_time_limit(120s)
  image = boards.repeating(padded_image(boards.keyed, [each(Fill.stub, :full)]), 0x1000)
  expect small_chip_dump(image, Condition {}) is not none
  for pin in bus.pins[..12] {
    expect small_chip_dump(image, Condition { dirt: [Dirt { pin, percent: 0.5 }] }) is none
  }
}

test "a small chip's dump is spared A15's further trials" {
  var small = Cartridge(boards.repeating(random_image(boards.keyed), 0x1000))
  _ = with Bus = edit small { dump(allows_small_chip: true) }
  expect small.meter.reads == 70276
}
