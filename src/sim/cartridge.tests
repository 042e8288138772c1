import /src/boards
import ./mystery { random_image }

test "reads follow the register, and a silent region shows the pull" {
  image = random_image(boards.keyed)
  var cartridge = Cartridge(image)
  with Bus = edit cartridge {
    Bus.write(0x2000, 2)
    expect Bus.read(0x8123, 0, :up) == image.banks[2][0x123]
    expect Bus.read(0xffff, 0, :down) == image.banks[3][0x1fff]
    Bus.reset()
    expect Bus.read(0x8123, 0, :up) == image.banks[0][0x123]
    expect Bus.read(0x6000, 1, :up) == 0xff and Bus.read(0x6000, 2, :down) == 0
  }

  expect cartridge.meter == Meter { reads: 5, writes: 1, resets: 1, ticks: 24 }
}

test "a careless write really does change the saved game" {
  var image = random_image(boards.keyed)
  var cartridge = Cartridge(image)
  with Bus = edit cartridge { Bus.write(0x6001, ~image.bytes(:save)[1]) }
  expect cartridge.image == image

  with Bus = edit cartridge {
    Bus.write(0x0000, 0x0a)
    Bus.write(0x6001, ~image.bytes(:save)[1])
  }

  if edit image.save is some(save) { save[1] = ~save[1] }
  expect cartridge.image == image
}

test "a chip is sometimes late with one wait too few, and always with two" {
  image = random_image(boards.plain)
  with Bus = Cartridge(image, Condition { rom_waits: 4 }) {
    right = [2, 3, 4].map(waits => {
      List
        .filled_by(200, _ => Bus.read(0x8000, waits, :up))
        .count(byte => byte == image.banks[0][0])
    })

    expect right[0] == 0 and 150 < right[1] < 200 and right[2] == 200
  }
}

test "an open address pin counts as 1, and an open data pin shows the pull" {
  image = random_image(boards.plain)
  dirt: List<Dirt> = [
    Dirt { pin: :address(4), percent: 100.0 },
    Dirt { pin: :data(0), percent: 100.0 },
  ]
  with Bus = Cartridge(image, Condition { dirt }) {
    expect Bus.read(0x8000, 0, :up) == (image.banks[0][0x10] | 1)
    expect Bus.read(0x8000, 0, :down) == (image.banks[0][0x10] & 0xfe)
  }
}
