// What the commands' tests share, and the tests of rules that span several commands. Each command's
// own are beside it, in commands/.
import file_details
import sim
import server/scenarios { CommandResult, read_file, read_file_bytes, run_command, write_file }
import ./boards { save_over_register }
import ./image { Image }
import ./scheme { Register, Save, Scheme }
import ./sim/cartridge { Condition, Dirt }
import ./sim/mystery { random_image }

const clean = Condition { rom_waits: 2 }

fn dirty(dirt: Dirt) -> Condition { Condition { ..clean, dirt: [dirt] } }

// The first cycles find this contact, so any other refusal came before them.
const dirty_d3 = dirty(Dirt { pin: :data(3), percent: 50.0 })

// Plays the scene on a machine that has this cartridge in the folder `cart`.
fn with_cartridge(image: Image, condition: Condition = clean, scene: fn()) {
  scenarios.run(main, autostart: false, () => {
    folders.save_cartridge("cart", Cartridge(image, condition))
    scene()
  })
}

// Writes the two files of a dump that a restore reads.
fn write_dump(folder: Str, rom: [u8], save: [u8]) {
  write_file("{folder}/rom.bin", rom)
  write_file("{folder}/save.bin", save)
}

fn refusal(exit_code: u8, message: Str) -> CommandResult {
  CommandResult { exit_code, stderr: "prober: {message}\n" }
}

fn files_in(folder: Path) -> List<(Text, List<u8>)> {
  io.list_names(folder).map(name => (name, io.read("{folder}/{name}")))
}

test "the README's examples run as shown, one after another" with scenarios {
  scenarios.run(main, autostart: false, () => {
    expect run_command("make cart --seed 1") == CommandResult {}
    stdout = """
      Contacts  all passed
      Speed     7 waits per read
      ROM       32 KiB, CRC-32 3b3005ac
      Save      8 KiB, CRC-32 bf1179bd

      One scheme fits.
      banks  fixed  register   loaded from   past the end  save
      4      first  4000-5FFF  address pins  silent        2000-3FFF (key)

      107,780 bus cycles, including 62 writes, took 779,726 ticks.

      """
    for out in ["dump", "before"] {
      expect run_command("dump cart -o {out}") == CommandResult { stdout }
    }

    write_file("cart/save.bin", List.filled(bus.page_size, u8(0)))
    restored = run_command("restore cart before -o backup")
    expect restored.exit_code == 0
    expect restored.stdout.contains("\nRestored the save, changing 8,163 bytes.\n")

    expect run_command("peek cart 8000 4003=00") == CommandResult {
      stdout: "8000  42 5D C0 00 09 28 CF 96 C2 AD AD 1A D7 37 75 B1\n",
      stderr: "42,084 bus cycles, including 8 writes, took 303,378 ticks.\n",
    }
  })
}

// --- The cartridge's files ---

const by_hand = `
  {"scheme": {"banks": 4, "fixed_bank": "last",
              "register": {"at": "2000-3FFF", "source": "data_pins", "past_end": "silent"},
              "save": {"at": "6000-7FFF", "gate": "key"}},
   "condition": {"rom_waits": 1, "save_waits": 6,
                 "dirt": [{"pin": "A9", "percent": 20}, {"pin": "D3", "percent": 50}]}}
  `

test "a cartridge.json that's written by hand is read as it's meant" with scenarios {
  (text, board) = each(
    (Text(by_hand), boards.keyed),
    (by_hand.replace("last", "first"), Scheme { ..boards.keyed, fixed_bank: :first }),
    (by_hand.replace("6000-7FFF", "2000-3FFF").replace("key", "always_open"), save_over_register),
  )

  with_cartridge(random_image(boards.keyed), scene: () => {
    write_file("cart/cartridge.json", text)
    cartridge = load_cartridge("cart")
    expect cartridge.image == random_image(board)
    expect cartridge.condition == Condition {
      rom_waits: 1,
      save_waits: 6,
      dirt: [Dirt { pin: :address(9), percent: 20.0 }, Dirt { pin: :data(3), percent: 50.0 }],
    }
  })
}

test "a pin that doesn't exist is refused" with scenarios {
  with_cartridge(random_image(boards.keyed), scene: () => {
    write_file("cart/cartridge.json", by_hand.replace("A9", "D8"))
    expect run_command("dump cart -o out") == refusal(
      2,
      `cartridge.json: "condition.dirt[0].pin": must be a pin from A0 to A15, or from D0 to D7`,
    )
  })
}

test "a ROM of the wrong size is refused" with scenarios {
  with_cartridge(random_image(boards.keyed), scene: () => {
    for size in [0, 32767, 32769] {
      write_file("cart/rom.bin", List.filled(size, u8(1)))
      expect run_command("dump cart -o out")
        == refusal(2, `"rom.bin" must be 32768 bytes for this scheme`)
    }
  })
}

test "a wrong cartridge is reported ahead of a wrong output" with scenarios {
  with_cartridge(random_image(boards.keyed), scene: () => {
    expect run_command("dump missing -o cart").exit_code == 2
  })
}

// --- The output folder ---

test "a folder that exists is never replaced" with scenarios {
  with_cartridge(random_image(boards.keyed), scene: () => {
    save = read_file_bytes("cart/save.bin")
    expect run_command("make cart").exit_code == 3
    expect run_command("dump cart -o cart").exit_code == 3
    expect read_file_bytes("cart/save.bin") == save and read_file("cart/board.json") is none
  })
}

test "an output that's taken or has no parent is refused before any bus cycle" with scenarios {
  with_cartridge(random_image(boards.keyed), dirty_d3, () => {
    write_file("out/keep.txt", "mine\n")
    expect run_command("dump cart -o out") == refusal(3, "the dump wasn't saved: it already exists")
    expect read_file("out/keep.txt") == "mine\n"
    expect run_command("dump cart -o missing/out")
      == refusal(3, "the dump wasn't saved: no such file or folder")
  })
}

// Whatever is in the working folder, and in the one called `folder`.
fn names_on_disk() -> List<Text> { io.list_names(".") + io.list_names("folder") }

// `make` saves a folder as `dump` does, so it shows which names can be used, and why others can't.
test "the cartridge is touched only if the output could be saved" with scenarios {
  out = each("new", "folder", "file", "link", "dangling", "locked")
    + each("", "/", "/.", "/new", "/new/new")

  with_cartridge(random_image(boards.keyed), dirty_d3, () => {
    write_file("file", "mine")
    io.make_folders("folder")
    file_details.make_folder("locked", mode: 0o500)
    file_details.make_symlink("folder", at: "link")
    file_details.make_symlink("nowhere", at: "dangling")

    before = names_on_disk()
    dumped = run_command("dump cart -o {out}")
    expect names_on_disk() == before

    made = run_command("make {out}")
    if made.exit_code == 0 {
      expect dumped == refusal(1, "clean these contacts and try again: D3")
    } else {
      stderr = made.stderr.replace("the cartridge", "the dump")
      expect dumped == CommandResult { exit_code: 3, stderr }
    }
  })
}

// Returns false if the name is already taken.
fn take_name(folder: Path) -> Bool {
  if io.exists(folder) { return false }
  io.make_folders(folder)
  true
}

test "a folder that appears at any point in a dump is never replaced" with scenarios {
  set_time_limit(120s)
  with_cartridge(random_image(boards.keyed), scene: () => {
    var operation = 1
    loop {
      out: Path = "./out{operation}"
      (outcome, was_taken) = sim.pause_at_file_operation(
        operation,
        1m,
        () => run_command("dump cart -o out{operation}"),
        _ => take_name(out),
      )

      // From here on, the dump gets there first.
      if was_taken == false { return }

      expect outcome == refusal(3, "the dump wasn't saved: it already exists")
      expect io.list_names(out) == []
      operation += 1
    }
  })
}

// --- A slightly dirty A15 ---

// The start of what `seq` prints.
fn counting(size: Size) -> List<u8> {
  var text = "", number = 0
  while text.size < size {
    number += 1
    text.add("{number}\n")
  }

  copy text.bytes[..size]
}

fn counting_image(scheme: Scheme) -> Image {
  var image = random_image(scheme)
  rom = counting(scheme.banks * bus.page_size)
  for bank, edit bytes in image.banks {
    bytes.copy_from(rom[bank * bus.page_size..][..bus.page_size])
  }

  image
}

fn dirty_a15(percent: F64, noise_seed: Int) -> Condition {
  Condition { dirt: [Dirt { pin: :address(15), percent }], noise_seed }
}

// The command names A15, and leaves every file as it was. The folder `new` has another save.
fn expect_a15_named(image: Image, condition: Condition, command: Str) {
  with_cartridge(image, condition, () => {
    write_dump("new", image.rom(), counting(bus.page_size))
    (names, cartridge) = (io.list_names("."), files_in("cart"))
    expect run_command(command) == refusal(1, "clean these contacts and try again: A15")
    expect io.list_names(".") == names and files_in("cart") == cartridge
  })
}

test "a slightly dirty A15 doesn't let a restore or a peek overwrite a gated save" with scenarios {
  (noise_seed, command) =
    each((12478, "restore cart new -o backup"), (31127, "peek cart 8000 2000=80 8000=FF"))

  blank = List.filled(bus.page_size, u8(0))
  var save = copy blank
  save[..16].copy_from("HIGH SCORE 9000\n")
  scheme = Scheme { ..boards.keyed, banks: 2, save: Save { at: :x8000, gate: :register_bit } }
  image = Image { scheme, banks: [blank, counting(bus.page_size)], save }
  expect_a15_named(image, dirty_a15(0.7, noise_seed), command)
}

test "a slightly dirty A15 doesn't cost a dump a bank" with scenarios {
  image =
    counting_image(Scheme { banks: 32, fixed_bank: :last, register: boards.mirrored, save: none })
  expect_a15_named(image, dirty_a15(1.0, 14504), "dump cart -o out")
}

// A write for 2000-3FFF loads this board's register only if A15 drops out.
const register_at_a000 = Scheme {
  banks: 4,
  fixed_bank: :last,
  register: Register { at: :xa000, source: :data_pins, past_end: :mirrored },
  save: none,
}

// Tries this many addresses for the register, from 2000 up.
fn sweep(writes: Size) -> Text {
  List.filled_by(writes, i => "{(0x2000 + i).hex(4)}=03").join(" ")
}

test "a slightly dirty A15 doesn't make a peek print another bank" with scenarios {
  image = counting_image(register_at_a000)
  expect_a15_named(image, dirty_a15(1.0, 3), "peek cart 8000 {sweep(256)}")
}
