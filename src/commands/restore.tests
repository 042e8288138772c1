import file_details
import sim
import tasks
import server/scenarios { CommandResult, read_file_bytes, run_command, write_file }
import /src/boards
import /src/image { Image }
import /src/reader
import /src/scheme { Register, Save, Scheme }
import /src/sim/cartridge { Condition, Dirt }
import /src/sim/mystery { random_image }

const slow_save = Condition { rom_waits: 2, save_waits: 4 }

// Keeps the cartridge's ROM and save in the folder `old`, and then blanks its save.
fn lose_save() {
  write_dump("old", io.read("cart/rom.bin"), io.read("cart/save.bin"))
  write_file("cart/save.bin", List.filled(bus.page_size, u8('.')))
}

// An image whose save differs from a blank one in just this many bytes.
fn played(board: Scheme, changed: Size = bus.page_size) -> Image {
  var image = random_image(board)
  var save = List.filled(bus.page_size, u8('.'))
  for offset in reader.scattered_offsets[..changed] {
    byte = image.bytes(:save)[offset]
    save[offset] = if byte == '.' { 0 } else { byte }
  }

  image.save = save
  image
}

// --- Putting a save back ---

// What a dump printed, with this line above the last.
fn with_line(dumped: CommandResult, line: Str) -> Text {
  var lines = dumped.stdout.lines().map(printed => "{printed}\n")
  lines.insert(lines.size - 1, "{line}\n")
  lines.join("")
}

fn all_but_cost(stdout: Str) -> Str { stdout.trim_end().cut_last('\n').0 }

test "a restore backs up the cartridge and puts the save back, and a second has nothing to do"
    with scenarios {
  set_time_limit(120s)
  over_register = Scheme {
    banks: 2,
    fixed_bank: :first,
    register: Register { ..boards.by_data, at: :upper_half },
    save: Save { at: :x8000, gate: :register_bit },
  }

  (board, changed, amount) = each(
    (boards.keyed, 8192, "8,192 bytes"),
    (over_register, 300, "300 bytes"),
    (boards.ungated, 1, "1 byte"),
  )

  with_cartridge(played(board, changed), slow_save, () => {
    lose_save()
    (cartridge, old_files) = (files_in("cart"), files_in("old"))
    before = run_command("dump cart -o before")
    expect files_in("cart") == cartridge

    outcome = run_command("restore cart old -o backup")
    expect outcome.exit_code == 0 and outcome.stderr == ""
    expect all_but_cost(outcome.stdout)
      == all_but_cost(with_line(before, "Restored the save, changing {amount}."))
    expect files_in("backup") == files_in("before") and files_in("old") == old_files
    expect files_in("cart") == [cartridge[0], cartridge[1], old_files[1]]

    after = run_command("dump cart -o after")
    expect read_file_bytes("after/save.bin") == read_file_bytes("old/save.bin")
    stdout = with_line(after, "The save already matched, so it wasn't written.")
    expect run_command("restore cart old -o again") == CommandResult { stdout }
  })
}

test "a whole report gives the identical banks, and a restore adds one line to it" with scenarios {
  var image = random_image(boards.keyed)
  image.banks[2] = image.banks[1]
  var game = copy image.bytes(:save)
  game[100] ^= 1
  findings = """
    Contacts         all passed
    Speed            4 waits per read
    ROM              32 KiB, CRC-32 aeb20360
    Save             8 KiB, CRC-32 e65de10f
    Identical banks  1 = 2

    One scheme fits.
    banks  fixed  register   loaded from  past the end  save
    4      last   2000-3FFF  data pins    silent        6000-7FFF (key)

    """

  with_cartridge(image, Condition { rom_waits: 1, save_waits: 4 }, () => {
    expect run_command("dump cart -o out") == CommandResult {
      stdout: "{findings}\n91,672 bus cycles, including 74 writes, took 287,718 ticks.\n",
    }

    expect files_in("out")[1..] == files_in("cart")[1..]

    write_dump("old", image.rom(), game)
    expect run_command("restore cart old -o backup") == CommandResult {
      stdout: "{findings}\nRestored the save, changing 1 byte.\n"
        + "108,068 bus cycles, including 78 writes, took 369,722 ticks.\n",
    }

    expect read_file_bytes("cart/save.bin") == game and files_in("backup") == files_in("out")
  })
}

test "the last line of a restore counts the backup, the writing and the read-back" with scenarios {
  with_cartridge(played(boards.keyed), slow_save, () => {
    lose_save()
    expect run_command("dump cart -o before").stdout
      .ends_with("\n91,674 bus cycles, including 74 writes, took 353,630 ticks.\n")

    // That's 8,192 + 3 more writes and 4 more resets at 8 ticks, and 16,388 more reads at 5.
    expect run_command("restore cart old -o backup").stdout
      .ends_with("\n116,261 bus cycles, including 8,269 writes, took 501,162 ticks.\n")
  })
}

test "a quick restore makes a quick backup, and succeeds" with scenarios {
  with_cartridge(
    played(Scheme { ..boards.keyed, banks: 2, register: boards.mirrored }),
    slow_save,
    () => {
      lose_save()
      before = run_command("dump cart -o before --quick")
      outcome = run_command("restore cart old -o backup --quick")
      expect before.exit_code == 4 and outcome.exit_code == 0
      expect all_but_cost(outcome.stdout)
        == all_but_cost(with_line(before, "Restored the save, changing 8,192 bytes."))
      expect read_file_bytes("cart/save.bin") == read_file_bytes("old/save.bin")
    },
  )
}

// --- Refusals before the backup ---

test "a restore refuses wrong files ahead of a wrong backup, and creates nothing" with scenarios {
  (name, sizes, rule) = each(
    ("save.bin", [0, 8191, 8193, 16384], "must be 8 KiB"),
    ("rom.bin", [0, 8193, 3 * 8192, 64 * 8192], "must be 1, 2, 4, 8, 16 or 32 banks of 8 KiB"),
  )

  image = random_image(boards.ungated)
  with_cartridge(image, dirty_d3, () => {
    write_dump("old", image.rom(), image.bytes(:save))
    names = io.list_names(".")
    for size in sizes {
      write_file("old/{name}", List.filled(size, u8(1)))
      for backup in ["backup", "cart"] {
        expect run_command("restore cart old -o {backup}") == refusal(2, "\"old/{name}\" {rule}")
      }
    }

    io.remove("old/{name}")
    expect run_command("restore cart old -o backup")
      == refusal(2, "\"old/{name}\": no such file or folder")
    expect io.list_names(".") == names
  })
}

test "a restore refuses an unusable backup before any bus cycle, and then fails as a dump does"
    with scenarios {
  image = random_image(boards.ungated)
  with_cartridge(image, dirty_d3, () => {
    write_dump("old", image.rom(), image.bytes(:save))
    names = io.list_names(".")
    expect run_command("restore cart old -o old")
      == refusal(3, "the dump wasn't saved: it already exists")
    for banks in [1, 2, 4, 8, 16, 32] {
      write_file("old/rom.bin", List.filled(banks * bus.page_size, u8(1)))
      expect run_command("restore cart old -o backup")
        == refusal(1, "clean these contacts and try again: D3")
    }

    expect io.list_names(".") == names
  })
}

test "a restore has no --small-chip, and doesn't hint at it" with scenarios {
  with_cartridge(boards.repeating(played(boards.ungated), 0x1000), slow_save, () => {
    lose_save()
    expect run_command("restore cart old -o backup")
      == refusal(1, "clean these contacts and try again: A12")
    expect run_command("restore cart old -o backup --small-chip").exit_code == 2
  })
}

// --- Refusals after the backup ---

const plain_restore_refusal =
  "the dump is of another ROM, or was made with --quick (if so, restore it with --quick)"

const quick_restore_refusal =
  "the dump is of another ROM, or --quick missed part of this one (try without it)"

test "a restore that's refused keeps its backup, and leaves the save alone" with scenarios {
  elsewhere = Scheme {
    banks: 2,
    fixed_bank: :last,
    register: Register { at: :xa000, source: :address_pins, past_end: :silent },
    save: Save { at: :x4000, gate: :key },
  }

  (board, rom_seed, message) = each(
    (elsewhere, 1, plain_restore_refusal),
    (boards.plain, 0, "no save was found"),
    (boards.lone, 0, "can't tell how to reach the save"),
  )

  with_cartridge(random_image(board), scene: () => {
    write_dump("old", random_image(board, rom_seed).rom(), List.filled(bus.page_size, u8(1)))
    cartridge = files_in("cart")
    expect run_command("restore cart old -o backup") == refusal(5, message)
    expect files_in("cart") == cartridge and files_in("backup")[1..] == cartridge[1..]
  })
}

test "a plain restore of a quick dump doesn't just call it another ROM" with scenarios {
  var image =
    random_image(Scheme { ..boards.keyed, banks: 2, fixed_bank: :first, register: boards.mirrored })
  for bank, edit bytes in image.banks { bytes.copy_from("bank {bank + 1}".pad_end(bus.page_size)) }
  with_cartridge(image, slow_save, () => {
    lose_save()
    write_file("old/rom.bin", image.banks[0])
    expect run_command("restore cart old -o backup") == refusal(5, plain_restore_refusal)
    expect run_command("restore cart old -o second --quick").exit_code == 0
  })
}

test "a quick restore that misses part of the ROM doesn't just blame the dump" with scenarios {
  var image =
    random_image(Scheme { ..register_at_a000, fixed_bank: :first, save: boards.keyed.save })
  for bank in 1..4 {
    image.banks[bank] = image.banks[0]
    image.banks[bank][0] ^= u8(bank)
  }

  with_cartridge(image, slow_save, () => {
    lose_save()
    expect run_command("restore cart old -o backup --quick") == refusal(5, quick_restore_refusal)
    expect run_command("restore cart old -o second").exit_code == 0
  })
}

// Each bank is a copy of the first, but for one byte that the first fingerprint misses.
test "if a cartridge's own dump is refused as another ROM, the message says what will work" (
  board: Scheme,
  marks: List<u8>,
) with scenarios {
  set_time_limit(120s)
  var image = random_image(Scheme { ..board, save: boards.keyed.save })
  image.banks = List.filled(board.banks, image.banks[0])
  for bank in 1..board.banks { image.banks[bank][100] ^= marks.get(bank) else 1 }

  (dumped_with, restored_with, advice) =
    each(("", "--quick", "try without it"), ("--quick", "", "restore it with --quick"))

  with_cartridge(image, scene: () => {
    expect run_command("dump cart -o old {dumped_with}").exit_code is 0 | 4
    outcome = run_command("restore cart old -o backup {restored_with}")
    if not outcome.stderr.contains("another ROM") { return }

    expect outcome.exit_code == 5 and outcome.stderr.contains(advice)
    expect run_command("restore cart old -o second {dumped_with}").exit_code == 0
  })
}

// --- Restores that fail or are interrupted ---

test "a cartridge keeps a save that was partly written, and the backup has the old one"
    with scenarios {
  image = random_image(boards.ungated)
  game = SavedGame { rom: image.rom(), save: random_image(boards.ungated, 1).bytes(:save) }

  // This noise lets the backup through, and then sends a write to another byte.
  dirt = Dirt { pin: :address(3), percent: 0.005 }
  condition = Condition { ..dirty(dirt), noise_seed: 22 }
  with_cartridge(image, condition, () => {
    write_dump("old", game.rom, game.save)
    expect run_command("restore cart old -o backup") == refusal(
      6,
      "the save may be partly written, so clean the contacts and restore again "
        + "(the old one is in the backup)",
    )

    var chip = Cartridge(image, condition)
    with Bus = edit chip {
      expect writer.restore(restoration.plan(prober.dump(), game)) fails writer.PartlyWritten {}
    }

    expect chip.image.save != image.save and chip.image.save != game.save
    expect read_file_bytes("cart/save.bin") == chip.image.save
    expect read_file_bytes("backup/save.bin") == image.save

    // If the file can't be replaced either, both failures are told.
    folders.replace_save("cart", copy image.bytes(:save))
    file_details.chmod("cart", 0o500)
    expect run_command("restore cart old -o second").stderr.ends_with(
      "in the backup); the cartridge didn't keep its new save: \"cart/save.bin\": access is denied\n"
    )
  })
}

test "a save.bin that can't be replaced fails the restore, unless it needn't be" with scenarios {
  with_cartridge(played(boards.ungated), slow_save, () => {
    lose_save()
    cartridge = files_in("cart")
    file_details.chmod("cart", 0o500)
    expect run_command("restore cart old -o backup")
      == refusal(6, `the cartridge didn't keep its new save: "cart/save.bin": access is denied`)
    expect files_in("cart") == cartridge and files_in("backup")[1..] == cartridge[1..]
    expect run_command("restore cart backup -o second").exit_code == 0
  })
}

test "wherever a restore is stopped, the old save is in the cartridge or in the backup"
    with scenarios {
  set_time_limit(120s)
  with_cartridge(played(boards.ungated), slow_save, () => {
    lose_save()
    (lost, wanted) = (io.read("cart/save.bin"), io.read("old/save.bin"))
    var operation = 1
    loop {
      write_file("cart/save.bin", lost)
      (outcome, seen) = sim.pause_at_file_operation(
        operation,
        1m,
        () => run_command("restore cart old -o backup{operation}"),
        _ => (read_file_bytes("cart/save.bin"), read_file_bytes("backup{operation}/save.bin")),
      )

      expect outcome.exit_code == 0
      (save, backup) = seen else return  // It has no more operations.
      expect save == lost or (save == wanted and backup == lost)
      operation += 1
    }
  })
}

test "two restores at once leave one of their saves whole, and lose no other" with scenarios {
  with_cartridge(played(boards.ungated), slow_save, () => {
    lose_save()
    write_dump("other", io.read("old/rom.bin"), List.filled(bus.page_size, u8(1)))
    lost = read_file_bytes("cart/save.bin")
    (one, another) = tasks.all(
      () => run_command("restore cart old -o first"),
      () => run_command("restore cart other -o second"),
    )

    expect one.exit_code == 0 and another.exit_code == 0
    expect ["old", "other"].any(
      name => read_file_bytes("{name}/save.bin") == read_file_bytes("cart/save.bin")
    )
    expect ["first", "second"].any(name => read_file_bytes("{name}/save.bin") == lost)
  })
}
