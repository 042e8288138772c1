// `prober make` saves a random cartridge to practice on.
part of main

fn make(folder: Path, seed: Int) {
  folders.save_cartridge(folder, mystery.random_cartridge(seed)) catch e {
    fail failures.cartridge_not_saved(e)
  }
}
