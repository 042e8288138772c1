import ./boards
import ./bus { Bus }
import ./image { Image }
import ./prober { Coverage }
import ./scheme { Save }
import ./sim/cartridge { Cartridge, Condition }
import ./sim/mystery { random_image }

fn backup_of(image: Image, coverage: Coverage = :every_scheme) -> Dump {
  with Bus = Cartridge(image, Condition { rom_waits: 2, save_waits: 4 }) { prober.dump(coverage) }
}

fn blank_game(rom: [u8]) -> SavedGame { SavedGame { rom, save: List.filled(bus.page_size, u8(0)) } }

test "only the bytes that differ are to be written" {
  image = random_image(boards.keyed)
  var save = copy image.bytes(:save)
  for offset in [0, 0x1fff] { save[offset] ^= 1 }
  restoration = plan(backup_of(image), SavedGame { rom: image.rom(), save })
  expect restoration.waits == 4
  expect restoration.changes()
    == [Write { address: 0x6000, value: save[0] }, Write { address: 0x7fff, value: save[0x1fff] }]
}

test "a ROM that differs in one bit or in its size is another, whether or not there's a save" {
  image = random_image(each(boards.keyed, boards.plain))
  backup = backup_of(image)
  rom = image.rom()
  var edited = copy rom
  edited[rom.size - 1] ^= 1
  for other in [edited, rom + rom, copy rom[..rom.size / 2]] {
    expect plan(backup, blank_game(other)) fails Refusal.another_rom
  }
}

test "a board with no save is refused" {
  image = random_image(each(boards.plain, Scheme { ..boards.keyed, save: none }))
  expect plan(backup_of(image), blank_game(image.rom())) fails Refusal.no_save
}

test "a lone bank might have a save that looks like it, so it's out of reach" {
  image = random_image(boards.lone)
  expect plan(backup_of(image), blank_game(image.rom())) fails Refusal.out_of_reach
}

test "a save that a quick dump took for a bank is out of reach, since it isn't in the backup" {
  save = Save { at: :x8000, gate: :register_bit }
  var image = random_image(Scheme { ..boards.keyed, banks: 2, register: boards.mirrored, save })
  var page = copy image.banks[0]
  image.banks[1] = page
  page[100] ^= 1
  image.save = page

  quick = backup_of(image, :simplest_scheme)
  expect plan(quick, blank_game(quick.image.rom())) fails Refusal.out_of_reach
}

test "a save that's always open is reached without a write, which could stray onto it" {
  save = Save { at: each(Region.x2000, :x6000), gate: :always_open }
  backup = backup_of(random_image(Scheme { ..boards.keyed, save }))
  restoration = plan(backup, blank_game(backup.image.rom()))
  expect restoration.region == save.at and restoration.opener == Probe {}
}
