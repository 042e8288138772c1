import cli
import error
import io
import system
import ./bus { Bus, PageBytes, Pin }
import ./contacts
import ./description { Description }
import ./folders
import ./prober { Coverage }
import ./reader
import ./report
import ./request
import ./restoration { SavedGame }
import ./sim/cartridge { Cartridge }
import ./sim/mystery
import ./stray { Hit, Strayed }
import ./writer

// Reads out a simulated game cartridge, without disturbing its saved game, or puts one back.
type Command =
  | make(cartridge: cli.File, Make)  // create a folder that holds a random cartridge
  | dump(cartridge: cli.File, Dump)  // work out a cartridge's board, and read its contents
  | restore(cartridge: cli.File, dump: cli.File, Restore)  // put a dump's saved game back
  // show the 16 bytes at an address, after writes such as 2000=03
  | peek(cartridge: cli.File, address: cli.AnyText, write: List<cli.AnyText>)

data Make {
  seed: Int = 0,  // the same seed makes the same cartridge
}

data Dump {
  out: cli.File,     // a new folder for rom.bin, save.bin and board.json
  quick: Bool,       // don't read the banks that look like mirrors
  small_chip: Bool,  // if the ROM looks like a small chip, read what's in view without a write
}

data Restore {
  out: cli.File,  // a new folder for a dump of the cartridge, which is made first
  quick: Bool,    // don't read the banks that look like mirrors
}

Command is cli.Cli
Dump is cli.Cli { out as "-o --out FOLDER" }
Restore is cli.Cli { out as "-o --out BACKUP" }

table Exit         | code: u8 {
  complete         | 0
  unreadable       | 1
  bad_input        | 2
  not_saved        | 3
  maybe_incomplete | 4
  refused          | 5
  not_restored     | 6
  not_printed      | 101
}

data Failure { exit: Exit, message: Text } where exit != :complete

// Whether the command has --small-chip, and if so, whether it was given.
type SmallChipOption = given | not_given | unavailable

fn make(folder: Path, seed: Int) {
  folders.save_cartridge(folder, mystery.random_cartridge(seed)) catch e {
    fail Failure { exit: :not_saved, message: "the cartridge wasn't saved: {e}" }
  }
}

fn dump(folder: Path, out: Path, coverage: Coverage, small_chip: SmallChipOption) -> Exit {
  claim never uses Cartridge.read except [dump_into]
  claim never uses Cartridge.write except [dump_into]
  claim never uses Cartridge.reset except [dump_into]
  claim never uses files except [files.read, folders.rehearse_save, folders.save_dump]
  claim before folders.rehearse_save(at) { at == out }
  claim before folders.save_dump(at) { at == out }

  // What's printed is what was found.
  claim before report.report(board) { description.describe returned board }

  var cartridge = load_cartridge(folder)
  (_, board) = dump_into(out, edit cartridge, coverage, small_chip)
  Console.print(report.report(board, coverage))
  Console.print(report.cost_text(cartridge.meter))
  if board.is_complete { :complete } else { :maybe_incomplete }
}

fn restore(folder: Path, source: Path, backup: Path, coverage: Coverage) {
  claim never uses Cartridge.read except [back_up_and_write]
  claim never uses Cartridge.write except [back_up_and_write]
  claim never uses Cartridge.reset except [back_up_and_write]
  claim before back_up_and_write(out, _, game) {
    out == backup and folders.load_saved_game(source) returned game
  }

  // All that's saved is the backup and the cartridge's save.bin.
  claim never uses files except [
    files.read,
    folders.rehearse_save,
    folders.save_dump,
    folders.replace_save,
  ]
  claim before folders.save_dump(out) { out == backup }
  claim before folders.replace_save(at) { at == folder }

  // However it ends, the chip is remembered, and that comes before any print.
  claim after back_up_and_write returned _ { remember(folder) called }
  claim after back_up_and_write failed _ { remember(folder) called }
  claim before remember(_, loaded, chip) {
    (any load_cartridge(at) returned first { at == folder and first.image.save == loaded })
      and (every back_up_and_write(_, left) returned _ { left.image == chip.image })
      and (every back_up_and_write(_, left) failed _ { left.image == chip.image })
  }

  claim before Console.print { remember returned _ }
  claim if succeeds {
    writer.restore returned _ and folders.replace_save never failed
  }

  var cartridge = load_cartridge(folder)
  game = folders.load_saved_game(source) catch e {
    fail Failure { exit: :bad_input, message: "{e}" }
  }

  loaded = copy cartridge.image.save
  (board, changed) = back_up_and_write(backup, edit cartridge, game, coverage) catch failure {
    remember(folder, loaded, cartridge) catch later {
      fail Failure { ..later, message: "{failure.message}; {later.message}" }
    }

    fail failure
  }

  remember(folder, loaded, cartridge)

  // A print can end the program, so there's none until all of that is done.
  Console.print(report.report(board, coverage))
  Console.print(report.restored_text(changed))
  Console.print(report.cost_text(cartridge.meter))
}

// Returns the backup's description, and how many bytes were changed.
fn back_up_and_write(
  backup: Path,
  edit cartridge: Cartridge,
  game: SavedGame,
  coverage: Coverage,
) -> (Description, Size) {
  // It's only a dump until the old save is in the backup and the ROM has matched.
  claim never uses Cartridge.read except [dump_into, writer.restore]
  claim never uses Cartridge.write except [dump_into, writer.restore]
  claim never uses Cartridge.reset except [dump_into, writer.restore]
  claim before writer.restore(plan) {
    contacts.check never failed and any dump_into(out) returned dumped {
      out == backup
        and dumped.0.image.rom() == game.rom
        and dumped.0.image.save == plan.current
        and dumped.0.evidence.remaining == plan.schemes
        and plan.wanted == game.save
    }
  }

  claim if succeeds { writer.restore returned _ }
  claim if succeeds { contacts.check never failed }
  claim if succeeds { prober.dump never failed and folders.save_dump never failed }
  claim if succeeds { folders.save_dump returned _ }

  (found, board) = dump_into(backup, edit cartridge, coverage, :unavailable)
  plan = restoration.plan(found, game) catch refusal {
    fail Failure { exit: :refused, message: refusal_text(refusal, coverage) }
  }

  changed = with Bus = edit cartridge { writer.restore(plan) } catch writer.PartlyWritten(_) {
    message = "the save may be partly written, so clean the contacts and restore again "
      + "(the old one is in the backup)"
    fail Failure { exit: :not_restored, message }
  }

  (board, changed)
}

// A real chip would keep what was written to it, so the simulated one's file has to.
fn remember(folder: Path, loaded: PageBytes?, cartridge: Cartridge) {
  claim before folders.replace_save(_, save) { save == cartridge.image.save and save != loaded }
  claim if succeeds and cartridge.image.save is some(save) and save != loaded {
    folders.replace_save(folder, save) returned _
  }

  if cartridge.image.save is some(save) and save != loaded {
    folders.replace_save(folder, save) catch e {
      fail Failure { exit: :not_restored, message: "the cartridge didn't keep its new save: {e}" }
    }
  }
}

fn dump_into(
  out: Path,
  edit cartridge: Cartridge,
  coverage: Coverage,
  small_chip: SmallChipOption,
) -> (prober.Dump, Description) {
  // The cartridge isn't touched unless a save of the output could begin.
  claim never uses Cartridge.read except [prober.dump]
  claim never uses Cartridge.write except [prober.dump]
  claim never uses Cartridge.reset except [prober.dump]
  claim before prober.dump { folders.rehearse_save(out) returned _ }

  // What's saved is what was found.
  claim before description.describe(found) {
    last prober.dump returned latest and identical(found, latest)
  }

  claim before folders.save_dump(_, image, board) {
    any description.describe(found) returned described {
      image == found.image and board == described
    }
  }

  claim if succeeds { prober.dump never failed and folders.save_dump never failed }
  claim if succeeds { small_chip == :given or contacts.check never failed }
  claim if succeeds { folders.save_dump(out, result.0.image) returned _ }

  folders.rehearse_save(out) catch e { fail dump_not_saved(e) }

  found = explain_faults(small_chip, () => {
    with Bus = edit cartridge { prober.dump(coverage, small_chip == :given) }
  })

  board = description.describe(found)
  folders.save_dump(out, found.image, board) catch e { fail dump_not_saved(e) }
  (found, board)
}

fn peek(folder: Path, address: Str, writes: [Text]) {
  claim never uses Cartridge.read except [prober.peek]
  claim never uses Cartridge.write except [prober.peek]
  claim never uses Cartridge.reset except [prober.peek]
  claim never uses files except [files.read]

  // The cartridge isn't touched unless the arguments are right, and what's shown is what was read.
  claim before prober.peek(asked) { request.parse(address, writes) returned asked }
  claim before report.line_text(start, line) {
    any prober.peek(asked) returned found { start == asked.address and line == found }
  }

  asked = request.parse(address, writes) catch e {
    fail Failure { exit: :bad_input, message: malformed_text(e) }
  }

  var cartridge = load_cartridge(folder)
  line = explain_faults(:unavailable, () => {
    with Bus = edit cartridge { prober.peek(asked) } catch prober.Unsafe(reason) {
      fail Failure { exit: :refused, message: unsafe_text(reason) }
    }
  })

  io.write_stdout("{report.line_text(asked.address, line)}\n") catch e {
    fail Failure { exit: :not_printed, message: "the line wasn't printed: {e}" }
  }

  io.print_error(report.cost_text(cartridge.meter))
}

fn load_cartridge(folder: Path) -> Cartridge {
  folders.load_cartridge(folder) catch e { fail Failure { exit: :bad_input, message: "{e}" } }
}

fn dump_not_saved(reason: error.Error) -> Failure {
  Failure { exit: :not_saved, message: "the dump wasn't saved: {reason}" }
}

// Gives every command the same message for a cartridge that can't be read.
fn explain_faults<T>(
  small_chip: SmallChipOption,
  work: fn() -> T fails contacts.Fault | reader.Unsteady | Strayed | prober.NoSchemeFits | Failure,
) -> T {
  work() catch e {
    message = match e {
      contacts.Fault(:no_answer) => "nothing answers, so reseat the cartridge"
      contacts.Fault(:suspect(pins)) => cleaning_text(pins)
      contacts.Fault(:looks_small(pins)) => cleaning_text(pins) + hint_text(small_chip)
      reader.Unsteady(unsteady) =>
        "reads at {report.address_text(unsteady.address)} disagree, so clean the contacts"
      Strayed(strayed) => stray_text(strayed)
      prober.NoSchemeFits(_) => "no known scheme fits, or a contact is dirty, so probing stopped"
      Failure(failure) => fail failure
    }

    fail Failure { exit: :unreadable, message }
  }
}

fn malformed_text(argument: request.Malformed) -> Text {
  match argument {
    :address(text) => "ADDRESS must be four hex digits that end in 0, not \"{text}\""
    :write(text) => "a WRITE must be four hex digits, = and two more, not \"{text}\""
    :too_many_writes => "a peek takes at most {request.max_writes} WRITEs"
  }
}

// A quick dump can miss banks, so the ROMs may differ just because only one of the two was quick.
table refusal_text(refusal: restoration.Refusal, coverage: Coverage) -> Str {
  :another_rom  | :simplest_scheme => "the dump is of another ROM, or --quick missed part of this one (try without it)"
  :another_rom  | :every_scheme    => "the dump is of another ROM, or was made with --quick (if so, restore it with --quick)"
  :no_save      | _                => "no save was found"
  :out_of_reach | _                => "can't tell how to reach the save"
}

table unsafe_text(reason: prober.Unsafe) -> Str {
  :lands_on_save       => "these writes could land on the saved game, so they weren't made"
  :lands_after_dropout => "one dropout could carry these writes onto the saved game, so they weren't made (if one opens the save, try it last)"
}

fn cleaning_text(pins: [Pin]) -> Text {
  "clean these contacts and try again: {report.pins_text(pins)}"
}

table hint_text(small_chip: SmallChipOption) -> Str {
  :not_given             => " (if cleaning doesn't help, the ROM may be a small chip: try --small-chip)"
  :given or :unavailable => ""
}

fn stray_text(strayed: Strayed) -> Text {
  places = strayed.hits.map(hit_text).join(", and ")
  "a write strayed onto the save {places}, so clean the contacts"
}

fn hit_text(hit: Hit) -> Text {
  original = report.byte_text(hit.original)
  outcome = if hit.is_put_back { "was put back" } else { "couldn't be put back" }
  "at {report.address_text(hit.address)}, whose byte {original} {outcome}"
}

fn coverage_for(is_quick: Bool) -> Coverage {
  if is_quick { :simplest_scheme } else { :every_scheme }
}

fn run(command: Command) -> Exit {
  match command {
    :make(folder, options) => {
      make(folder.path(), options.seed)
      :complete
    }
    :dump(folder, options) => dump(
      folder.path(),
      options.out.path(),
      coverage_for(options.quick),
      if options.small_chip { :given } else { :not_given },
    )
    :restore(folder, source, options) => {
      restore(folder.path(), source.path(), options.out.path(), coverage_for(options.quick))
      :complete
    }
    :peek(folder, address, writes) => {
      peek(folder.path(), address.text(), writes.map(write => write.text()))
      :complete
    }
  }
}

fn main() -> u8 {
  // A dump exits with 0 only if it was saved, and all was read under every scheme that fits.
  claim if result == 0 {
    restore called or every prober.dump returned found { found.evidence.is_complete() }
  }

  claim if result == 0 { contacts.check never failed }
  claim if result == 0 { prober.dump never failed and folders.save_dump never failed }
  claim if result == 0 { prober.dump never called or folders.save_dump returned _ }

  // One that's saved exits with 4 just when it may be incomplete.
  claim restore called or every folders.save_dump(_, _, board) returned _ {
    result == if board.is_complete { 0 } else { 4 }
  }

  // A restore exits with 0 only if the save was read as the file's, and the cartridge kept it.
  claim if result == 0 {
    restore never called or (writer.restore returned _ and folders.replace_save never failed)
  }

  command = cli.read<Command>("prober") catch e { return cli.report(e) }
  run(command).code catch failure {
    io.report(failure.exit.code, "prober: {system.unquoted_line(failure.message)}")
  }
}
