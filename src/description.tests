import ./boards
import ./bus { Bus }
import ./image { Image }
import ./prober { Coverage }
import ./scheme { Register }
import ./sim/cartridge { Cartridge }
import ./sim/mystery { random_image }

fn description_of(image: Image, coverage: Coverage = :every_scheme) -> Description {
  describe(with Bus = Cartridge(image) { prober.dump(coverage) })
}

test "a copy is called identical, and a bank that's one bit off isn't" {
  var image = random_image(boards.keyed)
  image.banks[2] = image.banks[1]
  image.banks[3] = image.banks[1]
  image.banks[2][4000] ^= 0x10
  expect description_of(image).candidates
    == [Candidate { scheme: boards.keyed, identical_banks: [[1, 3]], unread_pages: [] }]
}

test "mirrors are called identical only if they were read" {
  image = random_image(Scheme {
    ..boards.keyed,
    register: Register { ..boards.by_data, past_end: :mirrored },
  })

  full = description_of(image)
  expect full.is_complete and full.rom.bytes == 4 * 8192
  expect full.candidates[1].identical_banks == [[0, 4], [1, 5], [2, 6], [3, 7]]

  quick = description_of(image, :simplest_scheme)
  expect not quick.is_complete and quick.rom == full.rom
  expect quick.candidates.all(candidate => candidate.identical_banks.is_empty())
}
