import ./boards
import ./glitches { Dropout, Glitchy }
import ./sim/cartridge { Cartridge, Condition, Dirt }
import ./sim/mystery { random_image }

fn read_page(waits: Waits) -> List<u8> {
  bytes = skim(bus.window, every_offset, waits)
  confirm(bus.window, every_offset, waits, bytes)
  bytes
}

expect scattered_offsets.sorted() == every_offset

test "finds the ROM's speed, and isn't fooled by one that mostly works" {
  condition = Condition { rom_waits: each(0..8), noise_seed: each(0..10) }
  with Bus = Cartridge(random_image(boards.plain), condition) {
    expect find_speed(bus.fixed_region) == condition.rom_waits
  }
}

test "padding doesn't make a ROM look faster than it is" {
  image = boards.padded_image(boards.plain, [])
  var cartridge = Cartridge(image, Condition { rom_waits: 1 })
  with Bus = edit cartridge {
    for _ in 0..3000 { expect find_speed(bus.fixed_region) == 1 }
  }
}

test "a byte takes two cycles, and one that's late is refused" {
  var cartridge = Cartridge(random_image(boards.plain), Condition { rom_waits: 5 })
  bytes = with Bus = edit cartridge { read_page(5) }
  expect bytes == cartridge.image.banks[0]
  expect cartridge.meter.reads == 2 * 8192 + 2
  with Bus = edit cartridge { expect read_page(each(0..5)) fails Unsteady { .. } }
}

test "a slow bank of FF or 00 isn't taken for silence" {
  var image = random_image(boards.plain)
  image.banks[0].fill(each(0, 0xff))
  with Bus = Cartridge(image, Condition { rom_waits: 7 }) {
    expect answers(:x8000) and not answers(:x6000)
  }
}

test "a contact that drops out stops the read" {
  dirt = Dirt { pin: each(:data(3), :address(2)), percent: 1.0 }
  with Bus = Cartridge(random_image(boards.plain), Condition { dirt: [dirt] }) {
    expect read_page(0) fails Unsteady { .. }
  }
}

test "a single dropout isn't taken for a slow chip" {
  dropout = each(
    Dropout { pin: each(:address(13), :address(14), :data(7)), on: :read(10) },
    Dropout { pin: each(:address(13), :address(14), :data(0)), on: :read(9000) },
  )

  var image = random_image(boards.plain)
  image.banks[0].fill(0x7f)
  with Bus = Glitchy(image, dropout) { expect read_page(0) fails Unsteady { .. } }
}

test "silence doesn't confirm a page of zeros" {
  with Bus = Cartridge(random_image(boards.plain)) {
    expect confirm(:x6000, [5], 0, [0]) fails Unsteady { .. }
  }
}
