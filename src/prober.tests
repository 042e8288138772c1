// The tests of a whole dump. Those of a peek, and of what precedes the first write, are in prober/.
import ./boards { Fill, padded_image }
import ./glitches { Dropout, Glitchy, Smudge }
import ./scheme { PastEnd, Register, Save, Scheme, Source }
import ./sim/cartridge { Cartridge, Condition, Dirt, Meter }
import ./sim/mystery { random_image }

// Dumps a cartridge, and checks what has to be true of every dump.
fn checked_dump(
  image: Image,
  condition: Condition = Condition {},
  coverage: Coverage = :every_scheme,
) -> (Dump, Meter) {
  var cartridge = Cartridge(image, condition)
  found = with Bus = edit cartridge { dump(coverage) }
  expect cartridge.image == image
  expect found.evidence.remaining.has(image.scheme)
  if found.evidence.is_complete()
      or (coverage == :every_scheme and not is_out_of_reach(image.scheme)) {
    expect found.evidence.image(image.scheme) == image
  }

  (found, cartridge.meter)
}

// Every write to this board's register also lands on its save.
fn is_out_of_reach(scheme: Scheme) -> Bool {
  scheme.save is some(save)
    and save.gate == :always_open
    and scheme.register?.at.first == save.at.start
}

fn request_for(words: Str) -> Request {
  parts = words.words().map(word => Text(word))
  request.parse(parts[0], parts[1..])
}

// --- Boards ---

test "any board is identified and read, and keeps its save" (
  scheme: Scheme,
  rom_waits: Waits,
  save_waits: Waits,
  seed: Int,
) {
  set_time_limit(120s)
  image = random_image(scheme, seed)
  (found, _) = checked_dump(image, Condition { rom_waits, save_waits, noise_seed: seed })
  expect found.waits == if scheme.save is none { rom_waits } else { max(rom_waits, save_waits) }
  if not is_out_of_reach(scheme) { expect found.image == image }
}

test "a register that shares the save's addresses is left alone" {
  scheme = boards.save_over_register
  image = random_image(scheme)
  (found, _) = checked_dump(image)
  expect found.image.banks == [image.banks[0], image.banks[3]] and found.image.save == image.save
  expect found.evidence.unread_pages(scheme) == [:bank(1), :bank(2)]
  expect not found.evidence.is_complete()
}

// This board isn't in the catalog: it answers at C000 too.
type Stranger { inner: Cartridge }

Stranger is Bus {
  fn read(edit self, address: u16, waits: Waits, pull: bus.Pull) -> u8 {
    if bus.region_of(address) == :xc000 { return 0x42 }
    with Bus = edit @inner { Bus.read(address, waits, pull) }
  }

  fn write(self, _address: u16, _value: u8) { panic("an unknown board was written to") }
  fn reset(self) {}
}

test "a board that fits no scheme isn't probed" {
  with Bus = (Stranger { inner: Cartridge(random_image(boards.keyed)) }) {
    expect dump() fails NoSchemeFits {}
  }
}

// --- Mirrored, look-alike and padded pages ---

test "a second half that differs by one bit isn't taken for a mirror" {
  var image =
    random_image(Scheme { banks: 32, fixed_bank: :first, register: boards.mirrored, save: none })
  for bank in 16..32 { image.banks[bank] = image.banks[bank - 16] }
  image.banks[29][4321] ^= 1
  expect checked_dump(image).0.image == image
}

test "banks that differ only in their number are told apart" {
  var image = random_image(Scheme { ..boards.keyed, banks: 16 })
  for bank in 0..16 {
    image.banks[bank] = image.banks[0]
    image.banks[bank][100] = u8(bank)
  }

  expect checked_dump(image).0.evidence.remaining == [image.scheme]
}

// Makes every page a copy of the first, apart from one byte that the first fingerprint misses.
fn look_alike_image(scheme: Scheme, marks: [(Bool, Bool)]) -> Image {
  var image = random_image(scheme)
  var pages = List.filled(scheme.banks + 1, image.banks[0])
  for i, (here, there) in marks.first_items(pages.size) {
    pages[i][100] ^= u8(here)
    pages[i][200] ^= u8(there)
  }

  Image { scheme, banks: pages[1..], save: if image.save is none { none } else { pages[0] } }
}

fn shown_by(image: Image, sent: Probe, region: Region) -> [u8]? {
  image.bytes(try sent.page_at(image.scheme, region))
}

// No one write makes the two show different things, wherever it goes and whatever it loads.
fn expect_same_behavior(dumped: Image, real: Image) {
  if dumped == real { return }
  for target in Region.all {
    for byte in 0..256 {
      for (low, value) in [(byte, 0), (0, byte)] {
        sent = Probe { writes: [bus.Write { address: target.address(low), value: u8(value) }] }
        expect scheme.save_regions.all(
          region => shown_by(dumped, sent, region) == shown_by(real, sent, region)
        )
      }
    }
  }
}

test "look-alike pages lose nothing, and leave the save alone" (
  scheme: Scheme,
  marks: List<(Bool, Bool)>,
  coverage: Coverage,
) {
  set_time_limit(120s)
  image = look_alike_image(scheme, marks)
  (found, _) = checked_dump(image, coverage: coverage)
  if found.evidence.is_complete() { expect_same_behavior(found.image, image) }
}

test "the files of a cartridge whose pages are all the same behave as it does" {
  register = Register { ..boards.by_data, source: each(Source.all), past_end: each(PastEnd.all) }
  save = Save { at: each(Region.x6000, :x8000), gate: :register_bit }
  image = look_alike_image(Scheme { ..boards.keyed, banks: 2, register, save }, [])
  expect_same_behavior(checked_dump(image).0.image, image)
}

test "a save over the window is found even if it looks like every bank" {
  image =
    look_alike_image(Scheme { ..boards.keyed, save: Save { at: :x8000, gate: :register_bit } }, [])
  expect checked_dump(image).0.image.save == image.save
}

test "short banks, unused banks and a blank save are all read" (
  scheme: Scheme,
  fills: List<Fill>,
  save_fill: Fill,
  rom_waits: Waits,
  save_waits: Waits,
  seed: Int,
) {
  set_time_limit(120s)
  image = padded_image(scheme, fills, save_fill, seed)
  (found, _) = checked_dump(image, Condition { rom_waits, save_waits, noise_seed: seed })
  if not is_out_of_reach(scheme) { expect found.image == image }
}

test "a blank save is found behind any gate, even over a window of unused banks" {
  save = each(
    boards.open_save,
    Save { at: :x6000, gate: :key },
    Save { at: :x6000, gate: :register_bit },
    Save { at: :x8000, gate: :register_bit },
  )

  var image = padded_image(Scheme { ..boards.keyed, save }, [])
  image.save = List.filled(bus.page_size, each(u8(0), 0xff))
  (found, _) = checked_dump(image)
  expect found.image == image and found.evidence.is_complete()
}

test "an unused upper half is part of the ROM, and a quick dump doesn't claim to have read it" {
  scheme = Scheme { banks: 8, fixed_bank: :first, register: boards.mirrored, save: none }
  image = padded_image(scheme, [:stub, :stub, :stub])
  expect checked_dump(image).0.image == image
  expect not checked_dump(image, coverage: :simplest_scheme).0.evidence.is_complete()
}

// --- Bus cycles ---

// What the checks and the deduction may add, including A15's further trials.
const extra_cycles = 9000 + 4096

fn expect_few_extra_cycles(scheme: Scheme) {
  (_, meter) = checked_dump(random_image(scheme))

  // Every mirror is read, and a fixed first bank is read in both of its places. A lone bank looks
  // just like 32 copies behind a register, with one more as a save over the window. A first bank
  // that's fixed looks like a lone one if the register is out of reach.
  is_lone = scheme.banks == 1 or (scheme.fixed_bank == :first and is_out_of_reach(scheme))
  banks = if is_lone or scheme.register?.past_end == :mirrored { 32 } else { scheme.banks }
  var pages = banks + Int(scheme.fixed_bank == :first) + Int(is_lone or scheme.save is not none)

  // That save takes two probes, since one that opens it at 8000 can't safely go on to write at
  // 0000.
  if is_lone and scheme.save is none { pages += 1 }
  expect meter.reads + meter.writes + meter.resets < 2 * 8192 * pages + extra_cycles
}

test "finding the scheme adds few cycles to those that read the pages" (scheme: Scheme) {
  set_time_limit(120s)
  expect_few_extra_cycles(scheme)
}

test "a lone bank, which leaves the most schemes, is within that budget too" {
  expect_few_extra_cycles(scheme.catalog[0])
}

test "a ROM with a little code in each bank takes just one more round of trials" {
  image = boards.sparse_image()
  reads = checked_dump(image).1.reads - checked_dump(random_image(image.scheme)).1.reads
  expect reads < 4096 + 1000
}

test "a register that's out of reach costs no more cycles than a lone bank" {
  (span, at) = each((scheme.Span.x2000, Region.x2000), (:x6000, :x6000))
  register = Register { ..boards.by_data, at: span }
  save = Save { at, gate: :always_open }
  expect_few_extra_cycles(Scheme { banks: 4, fixed_bank: :first, register, save })
}

test "a quick dump skips the mirrors, and doesn't call itself complete" {
  image = random_image(Scheme { ..boards.keyed, register: boards.mirrored })
  (found, meter) = checked_dump(image, coverage: :simplest_scheme)
  expect found.image == image and not found.evidence.is_complete()
  expect found.evidence.remaining.map(scheme => scheme.banks) == [4, 8, 16, 32]
  expect meter.reads < 2 * 8192 * 5 + extra_cycles
}

// --- Contacts that drop out ---

// A dump over a dirty contact may stop, but the save survives. If it ends, it's right.
fn expect_no_harm(image: Image, afterward: Cartridge, outcome: Dump?) {
  expect afterward.image == image
  if outcome is some(found) {
    expect found.evidence.remaining.has(image.scheme)
    if not is_out_of_reach(image.scheme) { expect found.image == image }
  }
}

test "a contact that seldom drops out ends the dump, or leaves it right" (
  scheme: Scheme,
  smudge: Smudge,
  seed: Int,
) {
  set_time_limit(120s)
  dirt = smudge.up_to(percent: 0.3)
  image = random_image(scheme, seed)
  var cartridge = Cartridge(image, Condition { dirt: [dirt], noise_seed: seed })
  outcome: Dump? = with Bus = edit cartridge { dump() } catch _ { none }
  expect_no_harm(image, cartridge, outcome)
}

// Dumps a cartridge whose A8 is dirty enough to do harm, and clean enough to be overlooked.
fn try_with_dirty_a8(image: Image, noise_seed: Int) {
  dirt = Dirt { pin: :address(8), percent: 0.4 }
  var cartridge = Cartridge(image, Condition { dirt: [dirt], noise_seed })
  outcome: Dump? = with Bus = edit cartridge { dump() } catch _ { none }
  expect_no_harm(image, cartridge, outcome)
}

test "a byte of the save that was misread before a probe isn't overwritten" {
  try_with_dirty_a8(boards.sparse_image(), noise_seed: 25350)
}

test "padding that two dropouts bring doesn't take the place of a byte of code" {
  try_with_dirty_a8(boards.sparse_image(), noise_seed: 9128)
}

// Dumps the cartridge once for each of its writes, with the pin open during just that one.
fn try_on_each_write(image: Image, pin: bus.Pin) {
  for write in 0..checked_dump(image).1.writes {
    var glitchy = Glitchy(image, Dropout { pin, on: :write(write) })
    outcome: Dump? = with Bus = edit glitchy { dump() } catch _ { none }
    expect_no_harm(image, glitchy.inner, outcome)
  }
}

test "no dropout during a write gets past the register's gate" {
  set_time_limit(120s)
  save = Save { at: :x6000, gate: :register_bit }
  image = random_image(Scheme { ..boards.keyed, banks: 2, save })
  try_on_each_write(image, each(:address(13), :data(7)))
}

test "no dropout during a write leaves a mark on a save that's always open" {
  set_time_limit(120s)
  image = padded_image(Scheme { ..boards.keyed, banks: 2, save: boards.open_save }, [:short])
  try_on_each_write(image, each(:address(13), :address(14)))
}

test "no garbled write hides the save, or swaps a bank for one that looks like it" {
  set_time_limit(120s)
  image =
    look_alike_image(boards.keyed, [(false, false), (true, true), (true, false), (false, true)])
  try_on_each_write(image, each(:address(15), :data(0)))
}
