import ./boards { Fill, padded_image }
import ./glitches { Dropout, Glitchy }
import ./image { Image }
import ./report
import ./scheme { Scheme }
import ./sim/cartridge { Cartridge, Condition, Dirt }
import ./sim/mystery { random_image }

fn check_with(image: Image, dirty: [Pin] = [], percent: F64 = 100.0) {
  condition = Condition { rom_waits: 7, dirt: dirty.map(pin => Dirt { pin, percent }) }
  with Bus = Cartridge(image, condition) { check(each(Purpose.all)) }
}

fn blank_image(padding: u8) -> Image {
  var image = random_image(boards.plain)
  for edit bank in image.banks { bank.fill(padding) }
  image
}

test "clean contacts pass on any board" (scheme: Scheme, seed: Int) {
  check_with(random_image(scheme, seed))
}

test "a dirty or dead pin is named, and no other" {
  pin = bus.pins[each(0..24)]
  percent = each(5.0, 50.0, 95.0, 100.0)
  image = random_image(boards.keyed)
  if pin == :address(12) and percent == 100.0 {
    expect check_with(image, [pin], percent) fails Fault.looks_small([pin])
  } else {
    expect check_with(image, [pin], percent) fails Fault.suspect([pin])
  }
}

// Returns the pins that the check names. It may pass, or stop without naming any.
fn named_by_check() -> List<Pin> {
  check(:writing) catch e {
    if e is Fault(:suspect(pins)) { return pins }
    if e is Fault(:looks_small(pins)) { return pins }
  }

  []
}

fn named_with(image: Image, dirt: Dirt, noise_seed: Int) -> List<Pin> {
  with Bus = Cartridge(image, Condition { dirt: [dirt], noise_seed }) { named_by_check() }
}

test "a contact that seldom drops out never gets another pin named" {
  dirt = Dirt { pin: bus.pins[each(0..24)], percent: each(0.1, 1.0) }
  image = random_image(boards.keyed)
  verdicts = List.filled_by(40, seed => named_with(image, dirt, seed))
  expect verdicts.all(named => named == [] or named == [dirt.pin]) and verdicts.has([dirt.pin])
}

test "on a padded ROM too, the dirty pin is among any that are named" (
  scheme: Scheme,
  fills: List<Fill>,
  pin: Pin,
  seed: Int,
) {
  image = padded_image(scheme, fills, seed: seed)
  for percent in [0.1, 1.0, 5.0, 50.0, 100.0] {
    named = named_with(image, Dirt { pin, percent }, seed)
    expect named.has(pin) or (named == [] and percent < 5.0)
  }
}

test "a long search of a padded ROM isn't fooled into leaving out the dirty pin" {
  set_time_limit(120s)
  image = padded_image(boards.keyed, [])
  dirt = Dirt { pin: :address(13), percent: each(0.3, 99.0) }
  for seed in 0..100 {
    named = named_with(image, dirt, seed)
    expect named.has(dirt.pin) or (named == [] and dirt.percent < 5.0)
  }
}

test "a dropout that can't be put down to any pin still fails the check" {
  // The data pins' trials are over, and this is the first read of the search for a witness.
  dropout = Dropout { pin: :address(0), on: :read(2 * trials) }
  with Bus = Glitchy(random_image(boards.keyed), dropout) {
    expect check(:writing) fails reader.Unsteady { address: 0xfffe }
  }
}

test "several dirty pins are all named" {
  dirty: List<Pin> = [:address(1), :address(9), :address(14)]
  expect check_with(random_image(boards.keyed), dirty, 30.0) fails Fault.suspect(dirty)
}

test "with every data pin open, nothing answers" {
  expect check_with(random_image(boards.plain), bus.pins[16..]) fails Fault.no_answer
}

test "one byte in a blank ROM is enough to check every pin" {
  var image = blank_image(each(0, 0xff))
  image.banks[each(0, 1)][0x123] = 0x42
  check_with(image)
}

test "a blank ROM can't show that its low address pins work" {
  low_pins = copy bus.pins[..13]
  expect check_with(blank_image(0xff)) fails Fault.suspect(low_pins)
}

test "a cartridge looks small only if just the top one to three offset pins make no difference" {
  set_time_limit(120s)
  mask = each(1..32)  // Any of A9 to A13.
  dead = bus.pins.filter(pin => pin is :address(bit) and (((mask << 9) >> bit) & 1) == 1)
  if report.pins_text(dead) is "A12" | "A11, A12" | "A10, A11, A12" {
    expect check_with(random_image(boards.keyed), dead) fails Fault.looks_small(dead)
  } else {
    expect check_with(random_image(boards.keyed), dead) fails Fault.suspect(dead)
  }
}

test "a small chip doesn't look small if another pin is dirty or dead" {
  set_time_limit(120s)
  pin = bus.pins[each(0..24)]
  percent = each(5.0, 100.0)

  // A dead A11 makes it look like a smaller one.
  if pin == :address(12) or (pin == :address(11) and percent == 100.0) { return }
  image = boards.repeating(random_image(boards.keyed), 0x1000)
  expect check_with(image, [pin], percent) fails Fault.suspect(_)
}

test "a small chip doesn't look small after one dropout that can't be put down to any pin" {
  dropout = Dropout { pin: :address(0), on: :read(2 * trials) }
  with Bus = Glitchy(boards.repeating(random_image(boards.keyed), 0x1000), dropout) {
    expect check(:writing) fails Fault.suspect([:address(12)])
  }
}
