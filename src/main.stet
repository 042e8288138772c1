import cli
import io
import system
import ./bus { Bus, PageBytes }
import ./contacts
import ./description { Description }
import ./failures { Exit }
import ./folders
import ./prober { Coverage }
import ./report
import ./request
import ./restoration { SavedGame }
import ./sim/cartridge { Cartridge }
import ./sim/mystery
import ./writer

// Reads out a simulated game cartridge, without disturbing its saved game, or puts one back.
type Command =
  | make(cartridge: cli.File, Make)  // create a folder that holds a random cartridge
  | dump(cartridge: cli.File, Dump)  // work out a cartridge's board, and read its contents
  | restore(cartridge: cli.File, dump: cli.File, Restore)  // put a dump's saved game back
  // show the 16 bytes at an address, after writes such as 2000=03
  | peek(cartridge: cli.File, address: cli.AnyText, write: List<cli.AnyText>)

data Make {
  seed: Int = 0,  // the same seed makes the same cartridge
}

data Dump {
  out: cli.File,     // a new folder for rom.bin, save.bin and board.json
  quick: Bool,       // don't read the banks that look like mirrors
  small_chip: Bool,  // if the ROM looks like a small chip, read what's in view without a write
}

data Restore {
  out: cli.File,  // a new folder for a dump of the cartridge, which is made first
  quick: Bool,    // don't read the banks that look like mirrors
}

Command is cli.Cli
Dump is cli.Cli { out as "-o --out FOLDER" }
Restore is cli.Cli { out as "-o --out BACKUP" }

fn make(folder: Path, seed: Int) {
  folders.save_cartridge(folder, mystery.random_cartridge(seed)) catch e {
    fail failures.cartridge_not_saved(e)
  }
}

fn dump(folder: Path, out: Path, coverage: Coverage, allows_small_chip: Bool) -> Exit {
  claim never uses Cartridge.read except [dump_into]
  claim never uses Cartridge.write except [dump_into]
  claim never uses Cartridge.reset except [dump_into]
  claim never uses files except [files.read, folders.rehearse_save, folders.save_dump]
  claim before folders.rehearse_save(at) { at == out }
  claim before folders.save_dump(at) { at == out }

  // What's printed is what was found.
  claim before report.report(board) { description.describe returned board }

  var cartridge = load_cartridge(folder)
  (_, board) = failures.explain_faults(() => {
    dump_into(
      out,
      edit cartridge,
      coverage,
      allows_small_chip,
    ) catch contacts.Fault(:looks_small(pins)) {
      fail failures.needs_small_chip_option(pins)
    }
  })

  Console.print(report.report(board, coverage))
  Console.print(report.cost_text(cartridge.meter))
  if board.is_complete { :complete } else { :maybe_incomplete }
}

fn restore(folder: Path, source: Path, backup: Path, coverage: Coverage) {
  claim never uses Cartridge.read except [back_up_and_write]
  claim never uses Cartridge.write except [back_up_and_write]
  claim never uses Cartridge.reset except [back_up_and_write]
  claim before back_up_and_write(out, _, game) {
    out == backup and folders.load_saved_game(source) returned game
  }

  // All that's saved is the backup and the cartridge's save.bin.
  claim never uses files except [
    files.read,
    folders.rehearse_save,
    folders.save_dump,
    folders.replace_save,
  ]
  claim before folders.save_dump(out) { out == backup }
  claim before folders.replace_save(at) { at == folder }

  // However it ends, the chip is remembered, and that comes before any print.
  claim after back_up_and_write returned _ { remember(folder) called }
  claim after back_up_and_write failed _ { remember(folder) called }
  claim before remember(_, loaded, chip) {
    (any load_cartridge(at) returned first { at == folder and first.image.save == loaded })
      and (every back_up_and_write(_, left) returned _ { left.image == chip.image })
      and (every back_up_and_write(_, left) failed _ { left.image == chip.image })
  }

  claim before Console.print { remember returned _ }
  claim if succeeds {
    writer.restore returned _ and folders.replace_save never failed
  }

  var cartridge = load_cartridge(folder)
  game = folders.load_saved_game(source) catch e { fail failures.wrong_files("{e}") }
  loaded = copy cartridge.image.save
  (board, changed) = back_up_and_write(backup, edit cartridge, game, coverage) catch failure {
    remember(folder, loaded, cartridge) catch later { fail failure.followed_by(later) }
    fail failure
  }

  remember(folder, loaded, cartridge)

  // A print can end the program, so there's none until all of that is done.
  Console.print(report.report(board, coverage))
  Console.print(report.restored_text(changed))
  Console.print(report.cost_text(cartridge.meter))
}

// Returns the backup's description, and how many bytes were changed.
fn back_up_and_write(
  backup: Path,
  edit cartridge: Cartridge,
  game: SavedGame,
  coverage: Coverage,
) -> (Description, Size) {
  // It's only a dump until the old save is in the backup and the ROM has matched.
  claim never uses Cartridge.read except [dump_into, writer.restore]
  claim never uses Cartridge.write except [dump_into, writer.restore]
  claim never uses Cartridge.reset except [dump_into, writer.restore]
  claim before writer.restore(plan) {
    contacts.check never failed and any dump_into(out) returned dumped {
      out == backup
        and dumped.0.image.rom() == game.rom
        and dumped.0.image.save == plan.current
        and dumped.0.evidence.remaining == plan.schemes
        and plan.wanted == game.save
    }
  }

  claim if succeeds { writer.restore returned _ }
  claim if succeeds { contacts.check never failed }
  claim if succeeds { prober.dump never failed and folders.save_dump never failed }
  claim if succeeds { folders.save_dump returned _ }

  (found, board) = failures.explain_faults(() => dump_into(backup, edit cartridge, coverage))
  plan = restoration.plan(found, game) catch refusal {
    fail failures.restore_refused(refusal, coverage)
  }

  changed = with Bus = edit cartridge { writer.restore(plan) } catch writer.PartlyWritten(_) {
    fail failures.partly_written()
  }

  (board, changed)
}

// A real chip would keep what was written to it, so the simulated one's file has to.
fn remember(folder: Path, loaded: PageBytes?, cartridge: Cartridge) {
  claim before folders.replace_save(_, save) { save == cartridge.image.save and save != loaded }
  claim if succeeds and cartridge.image.save is some(save) and save != loaded {
    folders.replace_save(folder, save) returned _
  }

  if cartridge.image.save is some(save) and save != loaded {
    folders.replace_save(folder, save) catch e { fail failures.save_not_replaced(e) }
  }
}

fn dump_into(
  out: Path,
  edit cartridge: Cartridge,
  coverage: Coverage,
  allows_small_chip: Bool = false,
) -> (prober.Dump, Description) {
  // The cartridge isn't touched unless a save of the output could begin.
  claim never uses Cartridge.read except [prober.dump]
  claim never uses Cartridge.write except [prober.dump]
  claim never uses Cartridge.reset except [prober.dump]
  claim before prober.dump { folders.rehearse_save(out) returned _ }

  // What's saved is what was found.
  claim before description.describe(found) {
    last prober.dump returned latest and identical(found, latest)
  }

  claim before folders.save_dump(_, image, board) {
    any description.describe(found) returned described {
      image == found.image and board == described
    }
  }

  claim if succeeds { prober.dump never failed and folders.save_dump never failed }
  claim if succeeds { allows_small_chip or contacts.check never failed }
  claim if succeeds { folders.save_dump(out, result.0.image) returned _ }

  folders.rehearse_save(out) catch e { fail failures.dump_not_saved(e) }
  found = with Bus = edit cartridge { prober.dump(coverage, allows_small_chip) }
  board = description.describe(found)
  folders.save_dump(out, found.image, board) catch e { fail failures.dump_not_saved(e) }
  (found, board)
}

fn peek(folder: Path, address: Str, writes: [Text]) {
  claim never uses Cartridge.read except [prober.peek]
  claim never uses Cartridge.write except [prober.peek]
  claim never uses Cartridge.reset except [prober.peek]
  claim never uses files except [files.read]

  // The cartridge isn't touched unless the arguments are right, and what's shown is what was read.
  claim before prober.peek(asked) { request.parse(address, writes) returned asked }
  claim before report.line_text(start, line) {
    any prober.peek(asked) returned found { start == asked.address and line == found }
  }

  asked = request.parse(address, writes) catch e { fail failures.wrong_argument(e) }
  var cartridge = load_cartridge(folder)
  line = failures.explain_faults(() => {
    with Bus = edit cartridge { prober.peek(asked) } catch prober.Unsafe(reason) {
      fail failures.peek_refused(reason)
    }
  })

  io.write_stdout("{report.line_text(asked.address, line)}\n") catch e {
    fail failures.line_not_printed(e)
  }

  io.print_error(report.cost_text(cartridge.meter))
}

fn load_cartridge(folder: Path) -> Cartridge {
  folders.load_cartridge(folder) catch e { fail failures.wrong_files("{e}") }
}

fn coverage_for(is_quick: Bool) -> Coverage {
  if is_quick { :simplest_scheme } else { :every_scheme }
}

fn run(command: Command) -> Exit {
  match command {
    :make(folder, options) => {
      make(folder.path(), options.seed)
      :complete
    }
    :dump(folder, options) =>
      dump(folder.path(), options.out.path(), coverage_for(options.quick), options.small_chip)
    :restore(folder, source, options) => {
      restore(folder.path(), source.path(), options.out.path(), coverage_for(options.quick))
      :complete
    }
    :peek(folder, address, writes) => {
      peek(folder.path(), address.text(), writes.map(write => write.text()))
      :complete
    }
  }
}

fn main() -> u8 {
  // A dump exits with 0 only if it was saved, and all was read under every scheme that fits.
  claim if result == 0 {
    restore called or every prober.dump returned found { found.evidence.is_complete() }
  }

  claim if result == 0 { contacts.check never failed }
  claim if result == 0 { prober.dump never failed and folders.save_dump never failed }
  claim if result == 0 { prober.dump never called or folders.save_dump returned _ }

  // One that's saved exits with 4 just when it may be incomplete.
  claim restore called or every folders.save_dump(_, _, board) returned _ {
    result == if board.is_complete { 0 } else { 4 }
  }

  // A restore exits with 0 only if the save was read as the file's, and the cartridge kept it.
  claim if result == 0 {
    restore never called or (writer.restore returned _ and folders.replace_save never failed)
  }

  command = cli.read<Command>("prober") catch e { return cli.report(e) }
  run(command).code catch failure {
    io.report(failure.exit.code, "prober: {system.unquoted_line(failure.message)}")
  }
}
