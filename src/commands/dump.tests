import json
import server/scenarios { CommandResult, read_file, read_file_bytes, run_command }
import /src/boards { save_over_register }
import /src/description { Description }
import /src/scheme { Register, Save, Scheme }
import /src/sim/cartridge { Condition, Dirt }
import /src/sim/mystery { random_image }

fn saved_board() -> Description {
  json.decode<Description>(read_file("out/board.json") else panic("it wasn't saved"))
}

// --- Reports and files ---

test "a dump has the cartridge's contents, and describes its board" with scenarios {
  with_cartridge(random_image(boards.keyed), Condition { rom_waits: 3 }, () => {
    stdout = """
      Contacts  all passed
      Speed     3 waits per read
      ROM       32 KiB, CRC-32 06e79db4
      Save      8 KiB, CRC-32 e65de10f

      One scheme fits.
      banks  fixed  register   loaded from  past the end  save
      4      last   2000-3FFF  data pins    silent        6000-7FFF (key)

      91,662 bus cycles, including 74 writes, took 352,676 ticks.

      """
    expect run_command("dump cart -o out") == CommandResult { stdout }
    for name in ["rom.bin", "save.bin"] {
      expect read_file_bytes("out/{name}") == read_file_bytes("cart/{name}")
    }
  })
}

test "board.json and the report give the identical banks, and no others" with scenarios {
  var image = boards.padded_image(boards.keyed, [:unused, :unused, :unused], save_fill: :full)
  image.banks[1][4000] = 0xfe
  with_cartridge(image, scene: () => {
    outcome = run_command("dump cart -o out")
    expect outcome.exit_code == 0 and outcome.stdout.contains("Identical banks  0 = 2\n\n")
    expect read_file_bytes("out/rom.bin") == image.rom()

    board = saved_board()
    expect board.is_complete
      and board.candidates.map(candidate => candidate.scheme) == [boards.keyed]
    expect board.candidates[0].identical_banks == [[0, 2]]
  })
}

test "the speed that's reported is slow enough for the save" with scenarios {
  with_cartridge(random_image(boards.keyed), Condition { rom_waits: 1, save_waits: 6 }, () => {
    expect run_command("dump cart -o out").stdout.contains("Speed     6 waits per read")
    expect read_file("out/board.json") is some(board) and board.contains(`"read_waits": 6`)
  })
}

test "a quick dump's report says how to read the rest" with scenarios {
  register = Register { at: :xa000, source: :address_pins, past_end: :mirrored }
  image = random_image(Scheme { ..boards.plain, register })
  with_cartridge(image, Condition { rom_waits: 3 }, () => {
    stdout = """
      Contacts  all passed
      Speed     3 waits per read
      ROM       16 KiB, CRC-32 11065c4e
      Save      none found

      5 schemes fit. The files follow the first, which is the simplest.
      banks            fixed  register   loaded from   past the end  save
      2, 4, 8, 16, 32  last   A000-BFFF  address pins  mirrored      none

      The dump may be incomplete: some memory wasn't read under 4 of these.
      Leave out --quick to read all that can safely be reached.

      43,368 bus cycles, including 118 writes, took 210,546 ticks.

      """
    expect run_command("dump cart -o out --quick") == CommandResult { exit_code: 4, stdout }
    expect files_in("out")[1..] == files_in("cart")[1..]
  })
}

test "a report says so if a register could be hidden under the save" with scenarios {
  image = random_image(boards.ungated)
  with_cartridge(image, Condition { save_waits: 2 }, () => {
    stdout = """
      Contacts  all passed
      Speed     2 waits per read
      ROM       16 KiB, CRC-32 11065c4e
      Save      8 KiB, CRC-32 074ec768

      19 schemes fit. The files follow the first, which is the simplest.
      banks            fixed  register   loaded from              past the end  save
      2                last   none       -                        -             6000-7FFF (always open)
      2, 4, 8, 16, 32  last   6000-7FFF  data pins, address pins  mirrored      6000-7FFF (always open)
      2, 4, 8, 16      last   6000-7FFF  data pins, address pins  silent        6000-7FFF (always open)

      The dump may be incomplete: some memory wasn't read under 14 of these.
      Reaching it would take a write that lands on the saved game.

      60,240 bus cycles, including 118 writes, took 159,282 ticks.

      """
    expect run_command("dump cart -o out") == CommandResult { exit_code: 4, stdout }
    expect files_in("out")[1..] == files_in("cart")[1..]
  })
}

test "a dump that would have to risk the save says that it may be incomplete" with scenarios {
  with_cartridge(random_image(save_over_register), scene: () => {
    outcome = run_command("dump cart -o out")
    expect outcome.exit_code == 4 and outcome.stdout.contains("19 schemes fit.")
    expect outcome.stdout.contains("some memory wasn't read under 14 of these.\nReaching it would")
    expect read_file("out/board.json") is some(board) and board.contains(`"is_complete": false`)
  })
}

test "banks that are out of reach aren't called identical" with scenarios {
  with_cartridge(random_image(Scheme { ..save_over_register, fixed_bank: :first }), scene: () => {
    outcome = run_command("dump cart -o out")
    expect outcome.exit_code == 4 and not outcome.stdout.contains("Identical")
  })
}

// --- Dirty contacts ---

test "a dirty contact is named, and nothing is saved" with scenarios {
  condition = Condition { dirt: [Dirt { pin: :address(9), percent: 20.0 }] }
  with_cartridge(random_image(boards.keyed), condition, () => {
    expect run_command("dump cart -o out") == refusal(1, "clean these contacts and try again: A9")
    expect read_file_bytes("out/rom.bin") is none
  })
}

test "a write that strays onto the save stops a dump, and nothing is saved" with scenarios {
  var image = random_image(Scheme { ..boards.ungated, register: boards.by_data })
  if edit image.save is some(save) { save[7] = 0x6b }

  // This noise lets A14 through its trials, and then opens it during a write for 2007.
  condition = Condition { dirt: [Dirt { pin: :address(14), percent: 0.005 }], noise_seed: 12130 }
  with_cartridge(image, condition, () => {
    (names, cartridge) = (io.list_names("."), files_in("cart"))
    expect run_command("dump cart -o out") == refusal(
      1,
      "a write strayed onto the save at 6007, whose byte 6B was put back, so clean the contacts",
    )

    expect io.list_names(".") == names and files_in("cart") == cartridge
  })
}

// --- Small chips ---

const small_chip_hint = " (if cleaning doesn't help, the ROM may be a small chip: try --small-chip)"

const save_not_looked_for = "\nSave      none in view, and a gated one wasn't looked for\n"

test "a cartridge that looks small is refused, with a hint" with scenarios {
  with_cartridge(boards.repeating(random_image(boards.lone), 0x1000), scene: () => {
    expect run_command("dump cart -o out")
      == refusal(1, "clean these contacts and try again: A12{small_chip_hint}")
    expect not io.exists("out")
  })
}

test "--small-chip reads a 4 KiB chip without a write" with scenarios {
  with_cartridge(boards.repeating(random_image(boards.lone), 0x1000), scene: () => {
    outcome = run_command("dump cart -o out --small-chip")
    expect outcome.exit_code == 4 and outcome.stdout.contains("including 0 writes")
    expect outcome.stdout.starts_with("Contacts  A12 unchecked, the rest passed\n")
    expect outcome.stdout.contains(
      "of these.\nNothing was written, since a contact is unchecked. "
        + "If it's dead, part of every page is missing.\n\n"
    )

    expect read_file_bytes("out/rom.bin") == read_file_bytes("cart/rom.bin")
    expect saved_board().candidates.size == 2600 and not saved_board().is_complete
  })
}

test "--small-chip reads a 2 KiB chip, and a save that's always open" with scenarios {
  board = Scheme { ..boards.lone, save: boards.open_save }
  with_cartridge(boards.repeating(random_image(board), 0x800), scene: () => {
    outcome = run_command("dump cart -o out --small-chip")
    expect outcome.exit_code == 4 and outcome.stdout.contains("including 0 writes")
    expect outcome.stdout.starts_with("Contacts  A11, A12 unchecked, the rest passed\n")
    for name in ["rom.bin", "save.bin"] {
      expect read_file_bytes("out/{name}") == read_file_bytes("cart/{name}")
    }

    expect saved_board().candidates.size == 326
    expect read_file("out/board.json") is some(text)
      and text.words().list().join("").contains(`"unchecked_pins":["A11","A12"]`)
  })
}

test "--small-chip doesn't say that it found no save where it never looked" with scenarios {
  board = Scheme { ..boards.lone, save: boards.keyed.save }
  with_cartridge(boards.repeating(random_image(board), 0x1000), scene: () => {
    outcome = run_command("dump cart -o out --small-chip")
    expect outcome.exit_code == 4 and outcome.stdout.contains(save_not_looked_for)
    expect outcome.stdout.ends_with(
      "\n70,306 bus cycles, including 0 writes, took 396,902 ticks.\n"
    )
  })
}

test "any board of small chips gives what's in view at a reset, and is never written to" (
  board: Scheme,
  chip: boards.SmallChip,
  is_quick: Bool,
  seed: Int,
) with scenarios {
  set_time_limit(120s)
  image = boards.repeating(random_image(board, seed), chip.bytes)
  with_cartridge(image, scene: () => {
    command = if is_quick { "dump cart -o out --quick" } else { "dump cart -o out" }
    expect run_command(command)
      == refusal(1, "clean these contacts and try again: {chip.idle_pins}{small_chip_hint}")

    outcome = run_command("{command} --small-chip")
    expect outcome.exit_code == 4 and outcome.stdout.contains("including 0 writes")
    expect outcome.stdout.contains("{chip.idle_pins} unchecked, the rest passed\n")
    expect outcome.stdout.contains("Nothing was written, since a contact is unchecked.")

    var rom = copy image.banks[0]
    if board.fixed_bank == :last { rom.extend(image.banks[board.banks - 1]) }
    expect read_file_bytes("out/rom.bin") == rom
    expect read_file_bytes("out/save.bin")
      == if board.save?.gate == :always_open { image.save } else { none }

    // Whatever the board, the report either has the save or admits that there may be one.
    save_line = if io.exists("out/save.bin") { "\nSave      8 KiB, " } else { save_not_looked_for }
    expect outcome.stdout.contains(save_line)

    expect not saved_board().is_complete
    expect saved_board().candidates.any(candidate => candidate.scheme == board)
  })
}

test "--small-chip changes nothing for a chip that fills its bank" with scenarios {
  with_cartridge(random_image(boards.lone), scene: () => {
    outcome = run_command("dump cart -o out --small-chip")
    expect outcome == run_command("dump cart -o plain") and outcome.exit_code == 0
    expect outcome.stdout.contains("all passed") and outcome.stdout.contains("362 schemes fit.")
    expect outcome.stdout.contains("\nSave             none found\n")
    expect read_file("out/board.json") == read_file("plain/board.json")
    expect read_file("out/board.json") is some(text) and not text.contains("unchecked")
  })
}

test "--small-chip changes nothing for a blank ROM, or one that repeats every 512 bytes"
    with scenarios {
  (bytes, idle_pins) = each((1, bus.pins[..13]), (512, bus.pins[9..13]))
  with_cartridge(boards.repeating(random_image(boards.lone), bytes), scene: () => {
    for option in ["", "--small-chip"] {
      expect run_command("dump cart -o out {option}")
        == refusal(1, "clean these contacts and try again: {report.pins_text(idle_pins)}")
    }
  })
}

test "--small-chip doesn't excuse a dead A11, or an A12 that misreads" with scenarios {
  dirt = each(Dirt { pin: :address(11), percent: 100.0 }, Dirt { pin: :address(12), percent: 50.0 })
  with_cartridge(random_image(boards.lone), dirty(dirt), () => {
    expect run_command("dump cart -o out --small-chip")
      == refusal(1, "clean these contacts and try again: {dirt.pin}")
  })
}

test "--quick changes nothing for a small chip" with scenarios {
  with_cartridge(boards.repeating(random_image(boards.keyed), 0x400), scene: () => {
    outcome = run_command("dump cart -o out --small-chip")
    expect outcome == run_command("dump cart -o quick --small-chip --quick")
      and outcome.exit_code == 4
    expect read_file("out/board.json") == read_file("quick/board.json")
  })
}
