// `prober dump` reads a cartridge out into a new folder.
part of main

fn dump(folder: Path, out: Path, coverage: Coverage, allows_small_chip: Bool) -> Exit {
  claim never uses Cartridge.read except [dump_into]
  claim never uses Cartridge.write except [dump_into]
  claim never uses Cartridge.reset except [dump_into]
  claim never uses files except [files.read, folders.rehearse_save, folders.save_dump]
  claim before folders.rehearse_save(at) { at == out }
  claim before folders.save_dump(at) { at == out }

  // What's printed is what was found.
  claim before report.report(board) { description.describe returned board }

  var cartridge = load_cartridge(folder)
  (_, board) = failures.explain_faults(() => {
    dump_into(out, edit cartridge, coverage, allows_small_chip) catch Fault.looks_small(pins) {
      fail failures.needs_small_chip_option(pins)
    }
  })

  Console.print(report.report(board, coverage))
  Console.print(report.cost_text(cartridge.meter))
  if board.is_complete { :complete } else { :maybe_incomplete }
}

// A restore makes its backup this way too.
fn dump_into(
  out: Path,
  edit cartridge: Cartridge,
  coverage: Coverage,
  allows_small_chip: Bool = false,
) -> (prober.Dump, Description) {
  // The cartridge isn't touched unless a save of the output could begin.
  claim never uses Cartridge.read except [prober.dump]
  claim never uses Cartridge.write except [prober.dump]
  claim never uses Cartridge.reset except [prober.dump]
  claim before prober.dump { folders.rehearse_save(out) returned _ }

  // What's saved is what was found.
  claim before description.describe(found) {
    last prober.dump returned latest and identical(found, latest)
  }

  claim before folders.save_dump(_, image, board) {
    any description.describe(found) returned described {
      image == found.image and board == described
    }
  }

  claim if succeeds { prober.dump never failed and folders.save_dump never failed }
  claim if succeeds { allows_small_chip or contacts.check never failed }
  claim if succeeds { folders.save_dump(out, result.0.image) returned _ }

  folders.rehearse_save(out) catch e { fail failures.dump_not_saved(e) }
  found = with Bus = edit cartridge { prober.dump(coverage, allows_small_chip) }
  board = description.describe(found)
  folders.save_dump(out, found.image, board) catch e { fail failures.dump_not_saved(e) }
  (found, board)
}
