// Makes up cartridges to practice on.
import random
import /src/bus
import /src/image { Image }
import /src/scheme { Scheme }
import ./cartridge { Cartridge, Condition }

pub fn random_image(scheme: Scheme, seed: Int = 0) -> Image {
  var rng = random.new(seed)
  Image {
    scheme,
    banks: List.filled_by(scheme.banks, _ => rng.bytes(bus.page_size)),
    save: if scheme.save is none { none } else { rng.bytes(bus.page_size) },
  }
}

// Any board from the catalog, at any speed, with clean contacts.
pub fn random_cartridge(seed: Int) -> Cartridge {
  var rng = random.stream(seed, 1)
  board = scheme.catalog[rng.below(scheme.catalog.size)]
  condition = Condition {
    rom_waits: rng.below(bus.slowest + 1),
    save_waits: rng.below(bus.slowest + 1),
    noise_seed: seed,
  }

  Cartridge(random_image(board, seed), condition)
}
