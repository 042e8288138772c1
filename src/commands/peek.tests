import server/scenarios { CommandResult, run_command, write_file }
import /src/boards
import /src/scheme { Register, Scheme }
import /src/sim/cartridge { Condition, Dirt }
import /src/sim/mystery { random_image }

// --- The lines that it shows ---

// The line of bus cycles is all that goes to standard error.
fn expect_line(arguments: Str, line: Str) {
  outcome = run_command("peek cart {arguments}")
  expect outcome.exit_code == 0 and outcome.stdout == "{line}\n"
  expect outcome.stderr.lines().size == 1 and outcome.stderr.contains(" bus cycles, including ")
}

test "a peek shows a bank, the fixed bank, the save or silence, and changes no file"
    with scenarios {
  var image = random_image(Scheme { ..boards.keyed, fixed_bank: :first })
  image.banks[3][..16].copy_from("s70swUvBr4pWpDvL")
  image.banks[0][0x1ff0..].copy_from("hbXFwLK7v80zCtWR")
  if edit image.save is some(save) { save[0x1ff0..].copy_from("46kB7LovMI1axG8T") }
  with_cartridge(image, Condition { rom_waits: 2, save_waits: 6 }, () => {
    (names, cartridge) = (io.list_names("."), files_in("cart"))
    expect_line("8000 2000=03", "8000  73 37 30 73 77 55 76 42 72 34 70 57 70 44 76 4C")
    expect_line("FFF0", "FFF0  68 62 58 46 77 4C 4B 37 76 38 30 7A 43 74 57 52")
    expect_line("7ff0 2000=01 0000=0a", "7FF0  34 36 6B 42 37 4C 6F 76 4D 49 31 61 78 47 38 54")
    expect_line("8000 2000=03 3FFF=04", "8000  no answer")
    expect_line("0000", "0000  no answer")
    expect io.list_names(".") == names and files_in("cart") == cartridge
  })
}

test "a peek reads the slowest chip, and tells blank bytes from silence" with scenarios {
  register = Register { at: :xc000, source: :address_pins, past_end: :mirrored }
  var image = random_image(Scheme { ..boards.keyed, register, save: none })
  image.banks[1][0x1ff0..].copy_from("HST9hswhfr9z3ahy")
  image.banks[2].fill(0)
  image.banks[2][16..].fill(0xff)
  with_cartridge(image, Condition { rom_waits: 7 }, () => {
    expect_line("9FF0 C005=02", "9FF0  48 53 54 39 68 73 77 68 66 72 39 7A 33 61 68 79")
    expect_line("8000 C002=00", "8000 {" 00".repeat(16)}")
    expect_line("8010 C002=00", "8010 {" FF".repeat(16)}")
  })
}

// --- Wrong arguments ---

test "a peek quotes a wrong argument ahead of wrong files, and before any bus cycle"
    with scenarios {
  with_cartridge(random_image(boards.keyed), dirty_d3, () => {
    for folder in ["cart", "missing"] {
      for address in ["8008", "-800"] {
        expect run_command("peek {folder} {address}")
          == refusal(2, "ADDRESS must be four hex digits that end in 0, not \"{address}\"")
      }

      for write in ["2000=100", "--small-chip"] {
        expect run_command("peek {folder} 8000 {write}")
          == refusal(2, "a WRITE must be four hex digits, = and two more, not \"{write}\"")
      }
    }

    write_file("cart/rom.bin", "short")
    for folder in ["cart", "missing"] {
      outcome = run_command("peek {folder} 8000")
      expect outcome.exit_code == 2 and outcome == run_command("dump {folder} -o out")
    }
  })
}

const too_many_writes = "a peek takes at most 256 WRITEs"

test "a peek takes 256 WRITEs, and refuses one more ahead of wrong files" with scenarios {
  with_cartridge(counting_image(register_at_a000), scene: () => {
    expect_line("8000 {sweep(256)}", "8000  31 0A 32 0A 33 0A 34 0A 35 0A 36 0A 37 0A 38 0A")
    for folder in ["cart", "missing"] {
      expect run_command("peek {folder} 8000 {sweep(257)}") == refusal(2, too_many_writes)
    }
  })
}

test "a peek that's long enough to confirm a false hunch is refused" with scenarios {
  with_cartridge(counting_image(register_at_a000), dirty_a15(0.1, 158), () => {
    expect run_command("peek cart 8000 {sweep(8192)}") == refusal(2, too_many_writes)
  })
}

// --- Refusals ---

test "a peek refuses writes that could change the save, and says why" with scenarios {
  with_cartridge(random_image(boards.keyed), scene: () => {
    expect run_command("peek cart 6000 0000=0A 6000=55")
      == refusal(5, "these writes could land on the saved game, so they weren't made")
    expect run_command("peek cart 8000 0000=0A 2000=03") == refusal(
      5,
      "one dropout could carry these writes onto the saved game, so they weren't made "
        + "(if one opens the save, try it last)",
    )
  })
}

test "a peek refuses a cartridge that looks small, with no hint" with scenarios {
  with_cartridge(boards.repeating(random_image(boards.lone), 0x1000), scene: () => {
    expect run_command("peek cart E000") == refusal(1, "clean these contacts and try again: A12")
  })
}

test "a dirty contact stops a peek as it does a dump" with scenarios {
  dirt = each(Dirt { pin: :data(3), percent: 50.0 }, Dirt { pin: :address(9), percent: 20.0 })
  with_cartridge(random_image(boards.plain), dirty(dirt), () => {
    for arguments in ["E000", "8000 2000=03"] {
      expect run_command("peek cart {arguments}")
        == refusal(1, "clean these contacts and try again: {dirt.pin}")
    }
  })
}

test "a missed read stops a peek as it does a dump" with scenarios {
  dirt = Dirt { pin: :address(3), percent: 0.03 }
  with_cartridge(random_image(boards.keyed), dirty(dirt), () => {
    outcome = run_command("peek cart 8000 2000=03")
    expect outcome.exit_code == 1 and outcome.stderr.starts_with("prober: reads at ")
    expect outcome == run_command("dump cart -o out")
  })
}
