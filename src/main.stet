// Reads the arguments, and runs the command that they name. The commands are parts of this module
// so that they can use the simulated cartridge, which package.stet keeps from the prober itself.
part commands/make, commands/dump, commands/restore, commands/peek

import cli
import io
import system
import ./bus { Bus, PageBytes }
import ./contacts { Fault }
import ./description { Description }
import ./failures { Exit }
import ./folders
import ./probe { Unsafe }
import ./prober { Coverage }
import ./report
import ./request
import ./restoration { SavedGame }
import ./sim/cartridge { Cartridge }
import ./sim/mystery
import ./writer

// Reads out a simulated game cartridge, without disturbing its saved game, or puts one back.
type Command =
  | make(cartridge: cli.File, Make)  // create a folder that holds a random cartridge
  | dump(cartridge: cli.File, Dump)  // work out a cartridge's board, and read its contents
  | restore(cartridge: cli.File, dump: cli.File, Restore)  // put a dump's saved game back
  // show the 16 bytes at an address, after writes such as 2000=03
  | peek(cartridge: cli.File, address: cli.AnyText, write: List<cli.AnyText>)

data Make {
  seed: Int = 0,  // the same seed makes the same cartridge
}

data Dump {
  out: cli.File,     // a new folder for rom.bin, save.bin and board.json
  quick: Bool,       // don't read the banks that look like mirrors
  small_chip: Bool,  // if the ROM looks like a small chip, read what's in view without a write
}

data Restore {
  out: cli.File,  // a new folder for a dump of the cartridge, which is made first
  quick: Bool,    // don't read the banks that look like mirrors
}

Command is cli.Cli
Dump is cli.Cli { out as "-o --out FOLDER" }
Restore is cli.Cli { out as "-o --out BACKUP" }

fn load_cartridge(folder: Path) -> Cartridge {
  folders.load_cartridge(folder) catch e { fail failures.wrong_files("{e}") }
}

fn coverage_for(is_quick: Bool) -> Coverage {
  if is_quick { :simplest_scheme } else { :every_scheme }
}

fn run(command: Command) -> Exit {
  match command {
    :make(folder, options) => {
      make(folder.path(), options.seed)
      :complete
    }
    :dump(folder, options) =>
      dump(folder.path(), options.out.path(), coverage_for(options.quick), options.small_chip)
    :restore(folder, source, options) => {
      restore(folder.path(), source.path(), options.out.path(), coverage_for(options.quick))
      :complete
    }
    :peek(folder, address, writes) => {
      peek(folder.path(), address.text(), writes.map(write => write.text()))
      :complete
    }
  }
}

fn main() -> u8 {
  // No file is read without the check for a link to outside its folder.
  claim never uses io.read except [folders.read_in]

  // A dump exits with 0 only if it was saved, and all was read under every scheme that fits.
  claim if result == 0 {
    restore called or every prober.dump returned found { found.evidence.is_complete() }
  }

  claim if result == 0 { contacts.check never failed }
  claim if result == 0 { prober.dump never failed and folders.save_dump never failed }
  claim if result == 0 { prober.dump never called or folders.save_dump returned _ }

  // One that's saved exits with 4 just when it may be incomplete.
  claim restore called or every folders.save_dump(_, _, board) returned _ {
    result == if board.is_complete { 0 } else { 4 }
  }

  // A restore exits with 0 only if the save was read as the file's, and the cartridge kept it.
  claim if result == 0 {
    restore never called or (writer.restore returned _ and folders.replace_save never failed)
  }

  command = cli.read<Command>("prober") catch e { return cli.report(e) }
  run(command).code catch failure {
    io.report(failure.exit.code, "prober: {system.unquoted_line(failure.message)}")
  }
}
