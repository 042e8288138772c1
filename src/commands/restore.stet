// `prober restore` backs a cartridge up, and then puts a dump's saved game on it.
part of main

fn restore(folder: Path, source: Path, backup: Path, coverage: Coverage) {
  claim never uses Cartridge.read except [back_up_and_write]
  claim never uses Cartridge.write except [back_up_and_write]
  claim never uses Cartridge.reset except [back_up_and_write]
  claim before back_up_and_write(out, _, game) {
    out == backup and folders.load_saved_game(source) returned game
  }

  // All that's saved is the backup and the cartridge's save.bin.
  claim never uses files except [
    files.read,
    folders.rehearse_save,
    folders.save_dump,
    folders.replace_save,
  ]
  claim before folders.save_dump(out) { out == backup }
  claim before folders.replace_save(at) { at == folder }

  // However it ends, the chip's changes reach save.bin, and that comes before any print.
  claim after back_up_and_write returned _ { replace_save_if_changed(folder) called }
  claim after back_up_and_write failed _ { replace_save_if_changed(folder) called }
  claim before replace_save_if_changed(_, loaded, chip) {
    (any load_cartridge(at) returned first { at == folder and first.image.save == loaded })
      and (every back_up_and_write(_, left) returned _ { left.image == chip.image })
      and (every back_up_and_write(_, left) failed _ { left.image == chip.image })
  }

  claim before Console.print { replace_save_if_changed returned _ }
  claim if succeeds {
    writer.restore returned _ and folders.replace_save never failed
  }

  var cartridge = load_cartridge(folder)
  game = folders.load_saved_game(source) catch e { fail failures.wrong_files("{e}") }
  loaded = copy cartridge.image.save
  (board, changed) = back_up_and_write(backup, edit cartridge, game, coverage) catch failure {
    replace_save_if_changed(folder, loaded, cartridge) catch later {
      fail failure.followed_by(later)
    }

    fail failure
  }

  replace_save_if_changed(folder, loaded, cartridge)

  // A print can end the program, so there's none until all of that is done.
  Console.print(report.report(board, coverage))
  Console.print(report.restored_text(changed))
  Console.print(report.cost_text(cartridge.meter))
}

// Returns the backup's description, and how many bytes were changed.
fn back_up_and_write(
  backup: Path,
  edit cartridge: Cartridge,
  game: SavedGame,
  coverage: Coverage,
) -> (Description, Size) {
  // It's only a dump until the old save is in the backup and the ROM has matched.
  claim never uses Cartridge.read except [dump_into, writer.restore]
  claim never uses Cartridge.write except [dump_into, writer.restore]
  claim never uses Cartridge.reset except [dump_into, writer.restore]
  claim before writer.restore(plan) {
    contacts.check never failed and any dump_into(out) returned dumped {
      out == backup
        and dumped.0.image.rom() == game.rom
        and dumped.0.image.save == plan.current
        and dumped.0.evidence.remaining == plan.schemes
        and plan.wanted == game.save
    }
  }

  claim if succeeds { writer.restore returned _ }
  claim if succeeds { contacts.check never failed }
  claim if succeeds { prober.dump never failed and folders.save_dump never failed }
  claim if succeeds { folders.save_dump returned _ }

  (found, board) = failures.explain_faults(() => dump_into(backup, edit cartridge, coverage))
  plan = restoration.plan(found, game) catch refusal {
    fail failures.restore_refused(refusal, coverage)
  }

  changed = with Bus = edit cartridge { writer.restore(plan) } catch writer.PartlyWritten(_) {
    fail failures.partly_written()
  }

  (board, changed)
}

// A real chip would keep what was written to it, so the simulated one's file has to.
fn replace_save_if_changed(folder: Path, loaded: PageBytes?, cartridge: Cartridge) {
  claim before folders.replace_save(_, save) { save == cartridge.image.save and save != loaded }
  claim if succeeds and cartridge.image.save is some(save) and save != loaded {
    folders.replace_save(folder, save) returned _
  }

  if cartridge.image.save is some(save) and save != loaded {
    folders.replace_save(folder, save) catch e { fail failures.save_not_replaced(e) }
  }
}
