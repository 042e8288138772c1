import file_details
import json
import sim
import server/scenarios { CommandResult, read_file, read_file_bytes, run_command, write_file }
import ./boards
import ./description { Description }
import ./image { Image }
import ./scheme { Register, Save, Scheme }
import ./sim/cartridge { Condition, Dirt }
import ./sim/mystery { random_image }

const clean = Condition { rom_waits: 2 }

fn dirty(dirt: Dirt) -> Condition { Condition { ..clean, dirt: [dirt] } }

// The first cycles find this contact, so any other refusal came before them.
const dirty_d3 = dirty(Dirt { pin: :data(3), percent: 50.0 })

// Plays the scene on a machine that has this cartridge in the folder `cart`.
fn with_cartridge(image: Image, condition: Condition = clean, scene: fn()) {
  scenarios.run(main, autostart: false, () => {
    folders.save_cartridge("cart", Cartridge(image, condition))
    scene()
  })
}

// Writes the two files of a dump that a restore reads.
fn write_dump(folder: Str, rom: [u8], save: [u8]) {
  write_file("{folder}/rom.bin", rom)
  write_file("{folder}/save.bin", save)
}

fn refusal(exit_code: u8, message: Str) -> CommandResult {
  CommandResult { exit_code, stderr: "prober: {message}\n" }
}

test "a dump has the cartridge's contents, and describes its board" with scenarios {
  with_cartridge(random_image(boards.keyed), Condition { rom_waits: 3 }, () => {
    stdout = """
      Contacts  all passed
      Speed     3 waits per read
      ROM       32 KiB, CRC-32 06e79db4
      Save      8 KiB, CRC-32 e65de10f

      One scheme fits.
      banks  fixed  register   loaded from  past the end  save
      4      last   2000-3FFF  data pins    silent        6000-7FFF (key)

      91,662 bus cycles, including 74 writes, took 352,676 ticks.

      """
    expect run_command("dump cart -o out") == CommandResult { stdout }
    for name in ["rom.bin", "save.bin"] {
      expect read_file_bytes("out/{name}") == read_file_bytes("cart/{name}")
    }
  })
}

test "board.json and the report give the identical banks, and no others" with scenarios {
  var image = boards.padded_image(boards.keyed, [:unused, :unused, :unused], save_fill: :full)
  image.banks[1][4000] = 0xfe
  with_cartridge(image, scene: () => {
    outcome = run_command("dump cart -o out")
    expect outcome.exit_code == 0 and outcome.stdout.contains("Identical banks  0 = 2\n\n")
    expect read_file_bytes("out/rom.bin") == image.rom()

    board = saved_board()
    expect board.is_complete
      and board.candidates.map(candidate => candidate.scheme) == [boards.keyed]
    expect board.candidates[0].identical_banks == [[0, 2]]
  })
}

test "the speed that's reported is slow enough for the save" with scenarios {
  with_cartridge(random_image(boards.keyed), Condition { rom_waits: 1, save_waits: 6 }, () => {
    expect run_command("dump cart -o out").stdout.contains("Speed     6 waits per read")
    expect read_file("out/board.json") is some(board) and board.contains(`"read_waits": 6`)
  })
}

test "a cartridge that's made can be dumped" with scenarios {
  scenarios.run(main, autostart: false, () => {
    expect run_command("make cart --seed 1") == CommandResult {}
    expect run_command("dump cart -o out").exit_code == 0
    expect read_file_bytes("out/rom.bin") == read_file_bytes("cart/rom.bin")
  })
}

// Every write to this board's register would land on its save.
const save_over_register = Scheme { ..boards.keyed, save: Save { at: :x2000, gate: :always_open } }

test "a dump that would have to risk the save says that it may be incomplete" with scenarios {
  with_cartridge(random_image(save_over_register), scene: () => {
    outcome = run_command("dump cart -o out")
    expect outcome.exit_code == 4 and outcome.stdout.contains("19 schemes fit.")
    expect outcome.stdout.contains("some memory wasn't read under 14 of these.\nReaching it would")
    expect read_file("out/board.json") is some(board) and board.contains(`"is_complete": false`)
  })
}

test "banks that are out of reach aren't called identical" with scenarios {
  with_cartridge(random_image(Scheme { ..save_over_register, fixed_bank: :first }), scene: () => {
    outcome = run_command("dump cart -o out")
    expect outcome.exit_code == 4 and not outcome.stdout.contains("Identical")
  })
}

test "a dirty contact is named, and nothing is saved" with scenarios {
  condition = Condition { dirt: [Dirt { pin: :address(9), percent: 20.0 }] }
  with_cartridge(random_image(boards.keyed), condition, () => {
    expect run_command("dump cart -o out") == refusal(1, "clean these contacts and try again: A9")
    expect read_file_bytes("out/rom.bin") is none
  })
}

const by_hand = `
  {"scheme": {"banks": 4, "fixed_bank": "last",
              "register": {"at": "2000-3FFF", "source": "data_pins", "past_end": "silent"},
              "save": {"at": "6000-7FFF", "gate": "key"}},
   "condition": {"rom_waits": 1, "save_waits": 6,
                 "dirt": [{"pin": "A9", "percent": 20}, {"pin": "D3", "percent": 50}]}}
  `

test "a cartridge.json that's written by hand is read as it's meant" with scenarios {
  (text, board) = each(
    (Text(by_hand), boards.keyed),
    (by_hand.replace("last", "first"), Scheme { ..boards.keyed, fixed_bank: :first }),
    (by_hand.replace("6000-7FFF", "2000-3FFF").replace("key", "always_open"), save_over_register),
  )

  with_cartridge(random_image(boards.keyed), scene: () => {
    write_file("cart/cartridge.json", text)
    cartridge = load_cartridge("cart")
    expect cartridge.image == random_image(board)
    expect cartridge.condition == Condition {
      rom_waits: 1,
      save_waits: 6,
      dirt: [Dirt { pin: :address(9), percent: 20.0 }, Dirt { pin: :data(3), percent: 50.0 }],
    }
  })
}

test "a pin that doesn't exist is refused" with scenarios {
  with_cartridge(random_image(boards.keyed), scene: () => {
    write_file("cart/cartridge.json", by_hand.replace("A9", "D8"))
    expect run_command("dump cart -o out") == refusal(
      2,
      `cartridge.json: "condition.dirt[0].pin": must be a pin from A0 to A15, or from D0 to D7`,
    )
  })
}

test "a ROM of the wrong size is refused" with scenarios {
  with_cartridge(random_image(boards.keyed), scene: () => {
    for size in [0, 32767, 32769] {
      write_file("cart/rom.bin", List.filled(size, u8(1)))
      expect run_command("dump cart -o out")
        == refusal(2, `"rom.bin" must be 32768 bytes for this scheme`)
    }
  })
}

test "a folder that exists is never replaced" with scenarios {
  with_cartridge(random_image(boards.keyed), scene: () => {
    save = read_file_bytes("cart/save.bin")
    expect run_command("make cart").exit_code == 3
    expect run_command("dump cart -o cart").exit_code == 3
    expect read_file_bytes("cart/save.bin") == save and read_file("cart/board.json") is none
  })
}

test "an output that's taken or has no parent is refused before any bus cycle" with scenarios {
  with_cartridge(random_image(boards.keyed), dirty_d3, () => {
    write_file("out/keep.txt", "mine\n")
    expect run_command("dump cart -o out") == refusal(3, "the dump wasn't saved: it already exists")
    expect read_file("out/keep.txt") == "mine\n"
    expect run_command("dump cart -o missing/out")
      == refusal(3, "the dump wasn't saved: no such file or folder")
  })
}

// Whatever is in the working folder, and in the one called `folder`.
fn names_on_disk() -> List<Text> { io.list_names(".") + io.list_names("folder") }

// `make` saves a folder as `dump` does, so it shows which names can be used, and why others can't.
test "the cartridge is touched only if the output could be saved" with scenarios {
  out = each("new", "folder", "file", "link", "dangling", "locked")
    + each("", "/", "/.", "/new", "/new/new")

  with_cartridge(random_image(boards.keyed), dirty_d3, () => {
    write_file("file", "mine")
    io.make_folders("folder")
    file_details.make_folder("locked", mode: 0o500)
    file_details.make_symlink("folder", at: "link")
    file_details.make_symlink("nowhere", at: "dangling")

    before = names_on_disk()
    dumped = run_command("dump cart -o {out}")
    expect names_on_disk() == before

    made = run_command("make {out}")
    if made.exit_code == 0 {
      expect dumped == refusal(1, "clean these contacts and try again: D3")
    } else {
      stderr = made.stderr.replace("the cartridge", "the dump")
      expect dumped == CommandResult { exit_code: 3, stderr }
    }
  })
}

test "a wrong cartridge is reported ahead of a wrong output" with scenarios {
  with_cartridge(random_image(boards.keyed), scene: () => {
    expect run_command("dump missing -o cart").exit_code == 2
  })
}

// Returns false if the name is already taken.
fn take_name(folder: Path) -> Bool {
  if io.exists(folder) { return false }
  io.make_folders(folder)
  true
}

test "a folder that appears at any point in a dump is never replaced" with scenarios {
  set_time_limit(120s)
  with_cartridge(random_image(boards.keyed), scene: () => {
    var operation = 1
    loop {
      out: Path = "./out{operation}"
      (outcome, was_taken) = sim.pause_at_file_operation(
        operation,
        1m,
        () => run_command("dump cart -o out{operation}"),
        _ => take_name(out),
      )

      // From here on, the dump gets there first.
      if was_taken == false { return }

      expect outcome == refusal(3, "the dump wasn't saved: it already exists")
      expect io.list_names(out) == []
      operation += 1
    }
  })
}

fn saved_board() -> Description {
  json.decode<Description>(read_file("out/board.json") else panic("it wasn't saved"))
}

const small_chip_hint = " (if cleaning doesn't help, the ROM may be a small chip: try --small-chip)"

test "a cartridge that looks small is refused, with a hint" with scenarios {
  with_cartridge(boards.repeating(random_image(boards.lone), 0x1000), scene: () => {
    expect run_command("dump cart -o out")
      == refusal(1, "clean these contacts and try again: A12{small_chip_hint}")
    expect not io.exists("out")
  })
}

test "--small-chip reads a 4 KiB chip without a write" with scenarios {
  with_cartridge(boards.repeating(random_image(boards.lone), 0x1000), scene: () => {
    outcome = run_command("dump cart -o out --small-chip")
    expect outcome.exit_code == 4 and outcome.stdout.contains("including 0 writes")
    expect outcome.stdout.starts_with("Contacts  A12 unchecked, the rest passed\n")
    expect outcome.stdout.contains(
      "of these.\nNothing was written, since a contact is unchecked. "
        + "If it's dead, part of every page is missing.\n\n"
    )

    expect read_file_bytes("out/rom.bin") == read_file_bytes("cart/rom.bin")
    expect saved_board().candidates.size == 2600 and not saved_board().is_complete
  })
}

test "--small-chip reads a 2 KiB chip, and a save that's always open" with scenarios {
  board = Scheme { ..boards.lone, save: boards.open_save }
  with_cartridge(boards.repeating(random_image(board), 0x800), scene: () => {
    outcome = run_command("dump cart -o out --small-chip")
    expect outcome.exit_code == 4 and outcome.stdout.contains("including 0 writes")
    expect outcome.stdout.starts_with("Contacts  A11, A12 unchecked, the rest passed\n")
    for name in ["rom.bin", "save.bin"] {
      expect read_file_bytes("out/{name}") == read_file_bytes("cart/{name}")
    }

    expect saved_board().candidates.size == 326
    expect read_file("out/board.json") is some(text)
      and text.words().list().join("").contains(`"unchecked_pins":["A11","A12"]`)
  })
}

test "--small-chip changes nothing for a chip that fills its bank" with scenarios {
  with_cartridge(random_image(boards.lone), scene: () => {
    outcome = run_command("dump cart -o out --small-chip")
    expect outcome == run_command("dump cart -o plain") and outcome.exit_code == 0
    expect outcome.stdout.contains("all passed") and outcome.stdout.contains("362 schemes fit.")
    expect outcome.stdout.contains("\nSave             none found\n")
    expect read_file("out/board.json") == read_file("plain/board.json")
    expect read_file("out/board.json") is some(text) and not text.contains("unchecked")
  })
}

test "--small-chip doesn't excuse a dead A11, or an A12 that misreads" with scenarios {
  dirt = each(Dirt { pin: :address(11), percent: 100.0 }, Dirt { pin: :address(12), percent: 50.0 })
  with_cartridge(random_image(boards.lone), dirty(dirt), () => {
    expect run_command("dump cart -o out --small-chip")
      == refusal(1, "clean these contacts and try again: {dirt.pin}")
  })
}

test "any board of small chips gives what's in view at a reset, and is never written to" (
  board: Scheme,
  chip: boards.SmallChip,
  is_quick: Bool,
  seed: Int,
) with scenarios {
  set_time_limit(120s)
  image = boards.repeating(random_image(board, seed), chip.bytes)
  with_cartridge(image, scene: () => {
    command = if is_quick { "dump cart -o out --quick" } else { "dump cart -o out" }
    expect run_command(command)
      == refusal(1, "clean these contacts and try again: {chip.idle_pins}{small_chip_hint}")

    outcome = run_command("{command} --small-chip")
    expect outcome.exit_code == 4 and outcome.stdout.contains("including 0 writes")
    expect outcome.stdout.contains("{chip.idle_pins} unchecked, the rest passed\n")
    expect outcome.stdout.contains("Nothing was written, since a contact is unchecked.")

    var rom = copy image.banks[0]
    if board.fixed_bank == :last { rom.extend(image.banks[board.banks - 1]) }
    expect read_file_bytes("out/rom.bin") == rom
    expect read_file_bytes("out/save.bin")
      == if board.save?.gate == :always_open { image.save } else { none }

    // Whatever the board, the report either has the save or admits that there may be one.
    save_line = if io.exists("out/save.bin") { "\nSave      8 KiB, " } else { save_not_looked_for }
    expect outcome.stdout.contains(save_line)

    expect not saved_board().is_complete
    expect saved_board().candidates.any(candidate => candidate.scheme == board)
  })
}

test "--small-chip changes nothing for a blank ROM, or one that repeats every 512 bytes"
    with scenarios {
  (bytes, idle_pins) = each((1, bus.pins[..13]), (512, bus.pins[9..13]))
  with_cartridge(boards.repeating(random_image(boards.lone), bytes), scene: () => {
    for option in ["", "--small-chip"] {
      expect run_command("dump cart -o out {option}")
        == refusal(1, "clean these contacts and try again: {report.pins_text(idle_pins)}")
    }
  })
}

test "--quick changes nothing for a small chip" with scenarios {
  with_cartridge(boards.repeating(random_image(boards.keyed), 0x400), scene: () => {
    outcome = run_command("dump cart -o out --small-chip")
    expect outcome == run_command("dump cart -o quick --small-chip --quick")
      and outcome.exit_code == 4
    expect read_file("out/board.json") == read_file("quick/board.json")
  })
}

fn files_in(folder: Path) -> List<(Text, List<u8>)> {
  io.list_names(folder).map(name => (name, io.read("{folder}/{name}")))
}

// The start of what `seq` prints.
fn counting(size: Size) -> List<u8> {
  var text = "", number = 0
  while text.size < size {
    number += 1
    text.add("{number}\n")
  }

  copy text.bytes[..size]
}

fn counting_image(scheme: Scheme) -> Image {
  var image = random_image(scheme)
  rom = counting(scheme.banks * bus.page_size)
  for bank, edit bytes in image.banks {
    bytes.copy_from(rom[bank * bus.page_size..][..bus.page_size])
  }

  image
}

fn dirty_a15(percent: F64, noise_seed: Int) -> Condition {
  Condition { dirt: [Dirt { pin: :address(15), percent }], noise_seed }
}

// The command names A15, and leaves every file as it was. The folder `new` has another save.
fn expect_a15_named(image: Image, condition: Condition, command: Str) {
  with_cartridge(image, condition, () => {
    write_dump("new", image.rom(), counting(bus.page_size))
    (names, cartridge) = (io.list_names("."), files_in("cart"))
    expect run_command(command) == refusal(1, "clean these contacts and try again: A15")
    expect io.list_names(".") == names and files_in("cart") == cartridge
  })
}

test "a slightly dirty A15 doesn't let a restore or a peek overwrite a gated save" with scenarios {
  (noise_seed, command) =
    each((12478, "restore cart new -o backup"), (31127, "peek cart 8000 2000=80 8000=FF"))

  blank = List.filled(bus.page_size, u8(0))
  var save = copy blank
  save[..16].copy_from("HIGH SCORE 9000\n")
  scheme = Scheme { ..boards.keyed, banks: 2, save: Save { at: :x8000, gate: :register_bit } }
  image = Image { scheme, banks: [blank, counting(bus.page_size)], save }
  expect_a15_named(image, dirty_a15(0.7, noise_seed), command)
}

test "a slightly dirty A15 doesn't cost a dump a bank" with scenarios {
  image =
    counting_image(Scheme { banks: 32, fixed_bank: :last, register: boards.mirrored, save: none })
  expect_a15_named(image, dirty_a15(1.0, 14504), "dump cart -o out")
}

// A write for 2000-3FFF loads this board's register only if A15 drops out.
const register_at_a000 = Scheme {
  banks: 4,
  fixed_bank: :last,
  register: Register { at: :xa000, source: :data_pins, past_end: :mirrored },
  save: none,
}

// Tries this many addresses for the register, from 2000 up.
fn sweep(writes: Size) -> Text {
  List.filled_by(writes, i => "{(0x2000 + i).hex(4)}=03").join(" ")
}

test "a slightly dirty A15 doesn't make a peek print another bank" with scenarios {
  image = counting_image(register_at_a000)
  expect_a15_named(image, dirty_a15(1.0, 3), "peek cart 8000 {sweep(256)}")
}

const save_not_looked_for = "\nSave      none in view, and a gated one wasn't looked for\n"

test "--small-chip doesn't say that it found no save where it never looked" with scenarios {
  board = Scheme { ..boards.lone, save: boards.keyed.save }
  with_cartridge(boards.repeating(random_image(board), 0x1000), scene: () => {
    outcome = run_command("dump cart -o out --small-chip")
    expect outcome.exit_code == 4 and outcome.stdout.contains(save_not_looked_for)
    expect outcome.stdout.ends_with(
      "\n70,306 bus cycles, including 0 writes, took 396,902 ticks.\n"
    )
  })
}

test "a quick dump's report says how to read the rest" with scenarios {
  register = Register { at: :xa000, source: :address_pins, past_end: :mirrored }
  image = random_image(Scheme { ..boards.plain, register })
  with_cartridge(image, Condition { rom_waits: 3 }, () => {
    stdout = """
      Contacts  all passed
      Speed     3 waits per read
      ROM       16 KiB, CRC-32 11065c4e
      Save      none found

      5 schemes fit. The files follow the first, which is the simplest.
      banks            fixed  register   loaded from   past the end  save
      2, 4, 8, 16, 32  last   A000-BFFF  address pins  mirrored      none

      The dump may be incomplete: some memory wasn't read under 4 of these.
      Leave out --quick to read all that can safely be reached.

      43,368 bus cycles, including 118 writes, took 210,546 ticks.

      """
    expect run_command("dump cart -o out --quick") == CommandResult { exit_code: 4, stdout }
    expect files_in("out")[1..] == files_in("cart")[1..]
  })
}

test "a report says so if a register could be hidden under the save" with scenarios {
  image = random_image(boards.ungated)
  with_cartridge(image, Condition { save_waits: 2 }, () => {
    stdout = """
      Contacts  all passed
      Speed     2 waits per read
      ROM       16 KiB, CRC-32 11065c4e
      Save      8 KiB, CRC-32 074ec768

      19 schemes fit. The files follow the first, which is the simplest.
      banks            fixed  register   loaded from              past the end  save
      2                last   none       -                        -             6000-7FFF (always open)
      2, 4, 8, 16, 32  last   6000-7FFF  data pins, address pins  mirrored      6000-7FFF (always open)
      2, 4, 8, 16      last   6000-7FFF  data pins, address pins  silent        6000-7FFF (always open)

      The dump may be incomplete: some memory wasn't read under 14 of these.
      Reaching it would take a write that lands on the saved game.

      60,240 bus cycles, including 118 writes, took 159,282 ticks.

      """
    expect run_command("dump cart -o out") == CommandResult { exit_code: 4, stdout }
    expect files_in("out")[1..] == files_in("cart")[1..]
  })
}

test "a write that strays onto the save stops a dump, and nothing is saved" with scenarios {
  var image = random_image(Scheme { ..boards.ungated, register: boards.by_data })
  if edit image.save is some(save) { save[7] = 0x6b }

  // This noise lets A14 through its trials, and then opens it during a write for 2007.
  condition = Condition { dirt: [Dirt { pin: :address(14), percent: 0.005 }], noise_seed: 12130 }
  with_cartridge(image, condition, () => {
    (names, cartridge) = (io.list_names("."), files_in("cart"))
    expect run_command("dump cart -o out") == refusal(
      1,
      "a write strayed onto the save at 6007, whose byte 6B was put back, so clean the contacts",
    )

    expect io.list_names(".") == names and files_in("cart") == cartridge
  })
}
