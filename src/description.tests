import ./boards
import ./bus { Bus }
import ./image { Image }
import ./prober { Coverage }
import ./scheme { Register }
import ./sim/cartridge { Cartridge, Condition, Dirt }
import ./sim/mystery { random_image }

fn description_of(image: Image, coverage: Coverage = :every_scheme) -> Description {
  describe(with Bus = Cartridge(image) { prober.dump(coverage) })
}

test "a copy is called identical, and a bank that's one bit off isn't" {
  var image = random_image(boards.keyed)
  image.banks[2] = image.banks[1]
  image.banks[3] = image.banks[1]
  image.banks[2][4000] ^= 0x10
  expect description_of(image).candidates
    == [Candidate { scheme: boards.keyed, identical_banks: [[1, 3]], unread_pages: [] }]
}

test "mirrors are called identical only if they were read" {
  image = random_image(Scheme { ..boards.keyed, register: boards.mirrored })

  full = description_of(image)
  expect full.is_complete and full.rom.bytes == 4 * 8192
  expect full.candidates[1].identical_banks == [[0, 4], [1, 5], [2, 6], [3, 7]]

  quick = description_of(image, :simplest_scheme)
  expect not quick.is_complete and quick.rom == full.rom
  expect quick.candidates.all(candidate => candidate.identical_banks.is_empty())
}

test "a quick dump calls banks identical only if they are, whichever scheme is the real one" {
  var image =
    random_image(Scheme { banks: 4, fixed_bank: :first, register: boards.mirrored, save: none })
  for bank in 1..4 { image.banks[bank] = image.banks[0] }
  image.banks[1][100] ^= 1
  expect description_of(image, :simplest_scheme).identical_banks() == []
  expect description_of(image).identical_banks()[1] == [1, 5, 9, 13, 17, 21, 25, 29]
}

test "banks aren't called identical if a dead pin could have hidden their difference" {
  var image = random_image(boards.plain)
  image.banks[1] = image.banks[0]
  image.banks[1][100] ^= 1
  condition = Condition { dirt: [Dirt { pin: :address(12), percent: 100.0 }] }
  board = describe(with Bus = Cartridge(image, condition) { prober.dump(allows_small_chip: true) })
  expect board.unchecked_pins == [:address(12)] and not board.is_complete
  expect board.candidates.any(candidate => candidate.scheme == boards.plain)
  expect board.candidates.all(candidate => candidate.identical_banks.is_empty())
}
