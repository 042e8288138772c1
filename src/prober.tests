import ./boards { Fill, padded_image }
import ./glitches { Dropout, Glitchy, Smudge }
import ./scheme { PastEnd, Register, Save, Scheme, Source }
import ./sim/cartridge { Cartridge, Condition, Dirt, Meter }
import ./sim/mystery { random_image }

// Dumps a cartridge, and checks what has to be true of every dump.
fn checked_dump(
  image: Image,
  condition: Condition = Condition {},
  coverage: Coverage = :every_scheme,
) -> (Dump, Meter) {
  var cartridge = Cartridge(image, condition)
  found = with Bus = edit cartridge { dump(coverage) }
  expect cartridge.image == image
  expect found.evidence.remaining.has(image.scheme)
  if found.evidence.is_complete()
      or (coverage == :every_scheme and not is_out_of_reach(image.scheme)) {
    expect found.evidence.image(image.scheme) == image
  }

  (found, cartridge.meter)
}

// Every write to this board's register also lands on its save.
fn is_out_of_reach(scheme: Scheme) -> Bool {
  scheme.save is some(save)
    and save.gate == :always_open
    and scheme.register?.at.first == save.at.start
}

test "any board is identified and read, and keeps its save" (
  scheme: Scheme,
  rom_waits: Waits,
  save_waits: Waits,
  seed: Int,
) {
  set_time_limit(120s)
  image = random_image(scheme, seed)
  (found, _) = checked_dump(image, Condition { rom_waits, save_waits, noise_seed: seed })
  expect found.waits == if scheme.save is none { rom_waits } else { max(rom_waits, save_waits) }
  if not is_out_of_reach(scheme) { expect found.image == image }
}

test "a register that shares the save's addresses is left alone" {
  scheme = Scheme { ..boards.keyed, save: Save { at: :x2000, gate: :always_open } }
  image = random_image(scheme)
  (found, _) = checked_dump(image)
  expect found.image.banks == [image.banks[0], image.banks[3]] and found.image.save == image.save
  expect found.evidence.unread_pages(scheme) == [:bank(1), :bank(2)]
  expect not found.evidence.is_complete()
}

test "a second half that differs by one bit isn't taken for a mirror" {
  var image =
    random_image(Scheme { banks: 32, fixed_bank: :first, register: boards.mirrored, save: none })
  for bank in 16..32 { image.banks[bank] = image.banks[bank - 16] }
  image.banks[29][4321] ^= 1
  expect checked_dump(image).0.image == image
}

test "nothing is written over a dirty contact" {
  dirt = Dirt { pin: bus.pins[each(0..24)], percent: 10.0 }
  var cartridge = Cartridge(random_image(boards.keyed), Condition { dirt: [dirt] })
  with Bus = edit cartridge { expect dump() fails contacts.Fault.suspect([dirt.pin]) }
  expect cartridge.meter.writes == 0
}

// This board isn't in the catalog: it answers at C000 too.
type Stranger { inner: Cartridge }

Stranger is Bus {
  fn read(edit self, address: u16, waits: Waits, pull: bus.Pull) -> u8 {
    if bus.region_of(address) == :xc000 { return 0x42 }
    with Bus = edit @inner { Bus.read(address, waits, pull) }
  }

  fn write(self, _address: u16, _value: u8) { panic("an unknown board was written to") }
  fn reset(self) {}
}

test "a board that fits no scheme isn't probed" {
  with Bus = (Stranger { inner: Cartridge(random_image(boards.keyed)) }) {
    expect dump() fails NoSchemeFits {}
  }
}

// What the checks and the deduction may add, including A15's further trials.
const extra_cycles = 9000 + 4096

fn expect_few_extra_cycles(scheme: Scheme) {
  (_, meter) = checked_dump(random_image(scheme))

  // Every mirror is read, and a fixed first bank is read in both of its places. A lone bank looks
  // just like 32 copies behind a register, with one more as a save over the window. A first bank
  // that's fixed looks like a lone one if the register is out of reach.
  is_lone = scheme.banks == 1 or (scheme.fixed_bank == :first and is_out_of_reach(scheme))
  banks = if is_lone or scheme.register?.past_end == :mirrored { 32 } else { scheme.banks }
  var pages = banks + Int(scheme.fixed_bank == :first) + Int(is_lone or scheme.save is not none)

  // That save takes two probes, since one that opens it at 8000 can't safely go on to write at
  // 0000.
  if is_lone and scheme.save is none { pages += 1 }
  expect meter.reads + meter.writes + meter.resets < 2 * 8192 * pages + extra_cycles
}

test "finding the scheme adds few cycles to those that read the pages" (scheme: Scheme) {
  set_time_limit(120s)
  expect_few_extra_cycles(scheme)
}

test "a lone bank, which leaves the most schemes, is within that budget too" {
  expect_few_extra_cycles(scheme.catalog[0])
}

test "a ROM with a little code in each bank takes just one more round of trials" {
  image = boards.sparse_image()
  reads = checked_dump(image).1.reads - checked_dump(random_image(image.scheme)).1.reads
  expect reads < 4096 + 1000
}

test "a register that's out of reach costs no more cycles than a lone bank" {
  (span, at) = each((scheme.Span.x2000, Region.x2000), (:x6000, :x6000))
  register = Register { ..boards.by_data, at: span }
  save = Save { at, gate: :always_open }
  expect_few_extra_cycles(Scheme { banks: 4, fixed_bank: :first, register, save })
}

test "a quick dump skips the mirrors, and doesn't call itself complete" {
  image = random_image(Scheme { ..boards.keyed, register: boards.mirrored })
  (found, meter) = checked_dump(image, coverage: :simplest_scheme)
  expect found.image == image and not found.evidence.is_complete()
  expect found.evidence.remaining.map(scheme => scheme.banks) == [4, 8, 16, 32]
  expect meter.reads < 2 * 8192 * 5 + extra_cycles
}

// Makes every page a copy of the first, apart from one byte that the first fingerprint misses.
fn look_alike_image(scheme: Scheme, marks: [(Bool, Bool)]) -> Image {
  var image = random_image(scheme)
  var pages = List.filled(scheme.banks + 1, image.banks[0])
  for i, (here, there) in marks.first_items(pages.size) {
    pages[i][100] ^= u8(here)
    pages[i][200] ^= u8(there)
  }

  Image { scheme, banks: pages[1..], save: if image.save is none { none } else { pages[0] } }
}

fn shown_by(image: Image, sent: Probe, region: Region) -> [u8]? {
  image.bytes(try sent.page_at(image.scheme, region))
}

// No one write makes the two show different things, wherever it goes and whatever it loads.
fn expect_same_behavior(dumped: Image, real: Image) {
  if dumped == real { return }
  for target in Region.all {
    for byte in 0..256 {
      for (low, value) in [(byte, 0), (0, byte)] {
        sent = Probe { writes: [bus.Write { address: target.address(low), value: u8(value) }] }
        expect scheme.save_regions.all(
          region => shown_by(dumped, sent, region) == shown_by(real, sent, region)
        )
      }
    }
  }
}

test "look-alike pages lose nothing, and leave the save alone" (
  scheme: Scheme,
  marks: List<(Bool, Bool)>,
  coverage: Coverage,
) {
  set_time_limit(120s)
  image = look_alike_image(scheme, marks)
  (found, _) = checked_dump(image, coverage: coverage)
  if found.evidence.is_complete() { expect_same_behavior(found.image, image) }
}

test "the files of a cartridge whose pages are all the same behave as it does" {
  register = Register { ..boards.by_data, source: each(Source.all), past_end: each(PastEnd.all) }
  save = Save { at: each(Region.x6000, :x8000), gate: :register_bit }
  image = look_alike_image(Scheme { ..boards.keyed, banks: 2, register, save }, [])
  expect_same_behavior(checked_dump(image).0.image, image)
}

test "short banks, unused banks and a blank save are all read" (
  scheme: Scheme,
  fills: List<Fill>,
  save_fill: Fill,
  rom_waits: Waits,
  save_waits: Waits,
  seed: Int,
) {
  set_time_limit(120s)
  image = padded_image(scheme, fills, save_fill, seed)
  (found, _) = checked_dump(image, Condition { rom_waits, save_waits, noise_seed: seed })
  if not is_out_of_reach(scheme) { expect found.image == image }
}

test "a blank save is found behind any gate, even over a window of unused banks" {
  save = each(
    boards.open_save,
    Save { at: :x6000, gate: :key },
    Save { at: :x6000, gate: :register_bit },
    Save { at: :x8000, gate: :register_bit },
  )

  var image = padded_image(Scheme { ..boards.keyed, save }, [])
  image.save = List.filled(bus.page_size, each(u8(0), 0xff))
  (found, _) = checked_dump(image)
  expect found.image == image and found.evidence.is_complete()
}

test "a save over the window is found even if it looks like every bank" {
  image =
    look_alike_image(Scheme { ..boards.keyed, save: Save { at: :x8000, gate: :register_bit } }, [])
  expect checked_dump(image).0.image.save == image.save
}

test "an unused upper half is part of the ROM, and a quick dump doesn't claim to have read it" {
  scheme = Scheme { banks: 8, fixed_bank: :first, register: boards.mirrored, save: none }
  image = padded_image(scheme, [:stub, :stub, :stub])
  expect checked_dump(image).0.image == image
  expect not checked_dump(image, coverage: :simplest_scheme).0.evidence.is_complete()
}

test "banks that differ only in their number are told apart" {
  var image = random_image(Scheme { ..boards.keyed, banks: 16 })
  for bank in 0..16 {
    image.banks[bank] = image.banks[0]
    image.banks[bank][100] = u8(bank)
  }

  expect checked_dump(image).0.evidence.remaining == [image.scheme]
}

// A dump over a dirty contact may stop, but the save survives. If it ends, it's right.
fn expect_no_harm(image: Image, afterward: Cartridge, outcome: Dump?) {
  expect afterward.image == image
  if outcome is some(found) {
    expect found.evidence.remaining.has(image.scheme)
    if not is_out_of_reach(image.scheme) { expect found.image == image }
  }
}

// Dumps the cartridge once for each of its writes, with the pin open during just that one.
fn try_on_each_write(image: Image, pin: bus.Pin) {
  for write in 0..checked_dump(image).1.writes {
    var glitchy = Glitchy(image, Dropout { pin, on: :write(write) })
    outcome: Dump? = with Bus = edit glitchy { dump() } catch _ { none }
    expect_no_harm(image, glitchy.inner, outcome)
  }
}

test "a contact that seldom drops out ends the dump, or leaves it right" (
  scheme: Scheme,
  smudge: Smudge,
  seed: Int,
) {
  set_time_limit(120s)
  dirt = smudge.up_to(percent: 0.3)
  image = random_image(scheme, seed)
  var cartridge = Cartridge(image, Condition { dirt: [dirt], noise_seed: seed })
  outcome: Dump? = with Bus = edit cartridge { dump() } catch _ { none }
  expect_no_harm(image, cartridge, outcome)
}

// The runs that write. A restore begins with a dump.
type Writing = dump | peek

// Returns whether the run ended without a failure. No scheme has a save where the peek writes.
fn finishes(run: Writing) -> Bool {
  match run {
    :dump => _ = dump() catch _ { return false }
    :peek => _ = peek(request_for("8000 C000=03")) catch _ { return false }
  }

  true
}

fn padded_rom(scheme: Scheme, fills: [Fill], has_vectors: Bool, seed: Int) -> Image {
  var image = padded_image(scheme, fills, seed: seed)
  if has_vectors {
    for edit bank in image.banks {
      bank[0x1ffa..].copy_from([0x10, 0xe0, 0x08, 0xe0, 0x00, 0xe0])
    }
  }

  image
}

// At this rate, 256 trials miss the pin about one time in four.
test "however a ROM is padded, any slightly dirty pin is noticed before the first write" (
  scheme: Scheme,
  fills: List<Fill>,
  has_vectors: Bool,
  seed: Int,
) {
  set_time_limit(120s)
  (image, run) = (padded_rom(scheme, fills, has_vectors, seed), each(Writing.all))
  for pin in bus.pins {
    condition = Condition { dirt: [Dirt { pin, percent: 0.5 }], noise_seed: seed }
    var cartridge = Cartridge(image, condition)
    expect not with Bus = edit cartridge { finishes(run) }
    expect cartridge.meter.writes == 0
  }
}

// Counts each pin's trials: the reads before the first write that its dropout would have changed.
type Tally { inner: Cartridge, trials: List<Int> = List.filled(bus.pins.size, 0) }

fn read_at_reset(image: Image, address: u16, pull: bus.Pull) -> u8 {
  page = image.scheme.page_at(scheme.Latches {}, bus.region_of(address))
    else return pull.applied_to(0, undriven: 0xff)
  image.bytes(page)[address % bus.page_size]
}

Tally is Bus {
  fn read(edit self, address: u16, waits: Waits, pull: bus.Pull) -> u8 {
    byte = with Bus = edit @inner { Bus.read(address, waits, pull) }
    if @inner.meter.writes > 0 { return byte }
    for i, pin in bus.pins {
      if_open = match pin {
        :address(bit) => read_at_reset(@inner.image, address | (u16(1) << bit), pull)
        :data(bit) => pull.applied_to(byte, undriven: u8(1) << bit)
      }

      if if_open != byte { @trials[i] += 1 }
    }

    byte
  }

  fn write(edit self, address: u16, value: u8) {
    with Bus = edit @inner { Bus.write(address, value) }
  }

  fn reset(edit self) {
    with Bus = edit @inner { Bus.reset() }
  }
}

// No number of runs could show odds this long, so they're worked out from the trials.
test "0.5% dirt on any pin gets as far as a write in under one run in a billion" (
  scheme: Scheme,
  fills: List<Fill>,
  has_vectors: Bool,
  run: Writing,
  seed: Int,
) {
  set_time_limit(120s)
  var tally = Tally { inner: Cartridge(padded_rom(scheme, fills, has_vectors, seed)) }
  expect with Bus = edit tally { finishes(run) }
  for trials in tally.trials { expect F64(0.995).pow(F64(trials)) < 1e-9 }
}

// This is the worst luck that a dirty contact can have: it spoils the two reads of every byte
// alike.
test "a pin that passes the check and then stays open is noticed before the first write" (
  scheme: Scheme,
  fills: List<Fill>,
  run: Writing,
  seed: Int,
) {
  set_time_limit(120s)
  image = padded_image(scheme, fills, seed: seed)
  var checked = Cartridge(image)
  with Bus = edit checked { contacts.check(:writing) }
  for pin in bus.pins {
    var glitchy = Glitchy(image, Dropout { pin, on: :run(checked.meter.reads, length: 1_000_000) })
    expect not with Bus = edit glitchy { finishes(run) }
    expect glitchy.inner.meter.writes == 0
  }
}

test "a dirty A14 that passes the check is noticed before the first write" {
  scheme = Scheme {
    banks: 4,
    fixed_bank: :last,
    register: Register { ..boards.mirrored, at: :x4000 },
    save: Save { at: :x4000, gate: :always_open },
  }

  // This noise once carried a write for 0000 onto the save.
  condition = Condition { dirt: [Dirt { pin: :address(14), percent: 0.04 }], noise_seed: 4373 }
  image = random_image(scheme)
  var cartridge = Cartridge(image, condition)
  with Bus = edit cartridge { expect dump() fails reader.Unsteady { .. } }
  expect cartridge.meter.writes == 0 and cartridge.image == image
}

// Dumps a cartridge whose A8 is dirty enough to do harm, and clean enough to be overlooked.
fn try_with_dirty_a8(image: Image, noise_seed: Int) {
  dirt = Dirt { pin: :address(8), percent: 0.4 }
  var cartridge = Cartridge(image, Condition { dirt: [dirt], noise_seed })
  outcome: Dump? = with Bus = edit cartridge { dump() } catch _ { none }
  expect_no_harm(image, cartridge, outcome)
}

test "a byte of the save that was misread before a probe isn't overwritten" {
  try_with_dirty_a8(boards.sparse_image(), noise_seed: 25350)
}

test "padding that two dropouts bring doesn't take the place of a byte of code" {
  try_with_dirty_a8(boards.sparse_image(), noise_seed: 9128)
}

test "two dropouts on the one byte that shows a pin don't spare it its trials" {
  var image = random_image(boards.plain)
  for edit bank in image.banks { bank.fill(0xff) }
  image.banks[1][0x1fff] = 0x42

  // This noise lets A0 through the check, and then spoils both of the first look's reads of FFFE.
  condition = Condition { dirt: [Dirt { pin: :address(0), percent: 0.8 }], noise_seed: 53397 }
  var cartridge = Cartridge(image, condition)
  with Bus = edit cartridge { expect dump() fails contacts.Fault.suspect([:address(0)]) }
  expect cartridge.meter.writes == 0
}

test "no dropout during a write gets past the register's gate" {
  set_time_limit(120s)
  save = Save { at: :x6000, gate: :register_bit }
  image = random_image(Scheme { ..boards.keyed, banks: 2, save })
  try_on_each_write(image, each(:address(13), :data(7)))
}

test "no dropout during a write leaves a mark on a save that's always open" {
  set_time_limit(120s)
  image = padded_image(Scheme { ..boards.keyed, banks: 2, save: boards.open_save }, [:short])
  try_on_each_write(image, each(:address(13), :address(14)))
}

test "no garbled write hides the save, or swaps a bank for one that looks like it" {
  set_time_limit(120s)
  image =
    look_alike_image(boards.keyed, [(false, false), (true, true), (true, false), (false, true)])
  try_on_each_write(image, each(:address(15), :data(0)))
}

// Dumps with small chips allowed. No such dump writes anything, whether or not it ends.
fn small_chip_dump(
  image: Image,
  condition: Condition,
  coverage: Coverage = :every_scheme,
) -> Dump? {
  var cartridge = Cartridge(image, condition)
  outcome: Dump? = with Bus = edit cartridge { dump(coverage, allows_small_chip: true) } catch _ {
    none
  }

  expect cartridge.meter.writes == 0 and cartridge.image == image
  outcome
}

test "a dead pin that passes for a small chip is named, and doesn't rule out the real scheme" (
  scheme: Scheme,
  rom_waits: Waits,
  save_waits: Waits,
  coverage: Coverage,
  seed: Int,
) {
  set_time_limit(120s)
  dirt = Dirt { pin: :address(12), percent: 100.0 }
  condition = Condition { rom_waits, save_waits, dirt: [dirt], noise_seed: seed }
  found =
    small_chip_dump(random_image(scheme, seed), condition, coverage) else panic("it was refused")
  expect found.unchecked_pins == [dirt.pin] and found.evidence.remaining.has(scheme)
}

test "a slightly dirty pin is noticed on a small chip too, however it's padded" {
  set_time_limit(120s)
  image = boards.repeating(padded_image(boards.keyed, [each(Fill.stub, :full)]), 0x1000)
  expect small_chip_dump(image, Condition {}) is not none
  for pin in bus.pins[..12] {
    expect small_chip_dump(image, Condition { dirt: [Dirt { pin, percent: 0.5 }] }) is none
  }
}

fn request_for(words: Str) -> Request {
  parts = words.words().map(word => Text(word))
  request.parse(parts[0], parts[1..])
}

test "a small chip's dump is spared A15's further trials" {
  var small = Cartridge(boards.repeating(random_image(boards.keyed), 0x1000))
  _ = with Bus = edit small { dump(allows_small_chip: true) }
  expect small.meter.reads == 70276
}

test "a peek writes nothing over a dirty contact" {
  (image, asked) = (random_image(boards.keyed), request_for("8000 2000=03"))
  pin = bus.pins[each(0..24)]
  var cartridge = Cartridge(image, Condition { dirt: [Dirt { pin, percent: each(10.0, 100.0) }] })
  with Bus = edit cartridge { expect peek(asked) fails contacts.Fault(_) }
  expect cartridge.meter.writes == 0
}
