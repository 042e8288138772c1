import ./boards
import ./image { Image }
import ./scheme { Scheme }
import ./sim/cartridge { Cartridge, Condition, Dirt }
import ./sim/mystery { random_image }

fn check_with(image: Image, dirty: [Pin] = [], percent: F64 = 100.0) {
  condition = Condition { rom_waits: 7, dirt: dirty.map(pin => Dirt { pin, percent }) }
  with Bus = Cartridge(image, condition) { check() }
}

fn blank_image(padding: u8) -> Image {
  var image = random_image(boards.plain)
  for edit bank in image.banks { bank.fill(padding) }
  image
}

test "clean contacts pass on any board" (scheme: Scheme, seed: Int) {
  check_with(random_image(scheme, seed))
}

test "a dirty or dead pin is named, and no other" {
  pin = bus.pins[each(0..24)]
  expect check_with(
    random_image(boards.keyed),
    [pin],
    each(5.0, 50.0, 95.0, 100.0),
  ) fails Fault.suspect([pin])
}

test "several dirty pins are all named" {
  dirty: List<Pin> = [:address(1), :address(9), :address(14)]
  expect check_with(random_image(boards.keyed), dirty, 30.0) fails Fault.suspect(dirty)
}

test "with every data pin open, nothing answers" {
  expect check_with(random_image(boards.plain), bus.pins[16..]) fails Fault.no_answer
}

test "one byte in a blank ROM is enough to check every pin" {
  var image = blank_image(each(0, 0xff))
  image.banks[each(0, 1)][0x123] = 0x42
  check_with(image)
}

test "a blank ROM can't show that its low address pins work" {
  low_pins = copy bus.pins[..13]
  expect check_with(blank_image(0xff)) fails Fault.suspect(low_pins)
}
