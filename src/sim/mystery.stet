// Makes up cartridges to practice on.
import random
import /src/bus
import /src/image { Image }
import /src/scheme { Scheme }

pub fn random_image(scheme: Scheme, seed: Int = 0) -> Image {
  var rng = random.new(seed)
  Image {
    scheme,
    banks: List.filled_by(scheme.banks, _ => rng.bytes(bus.page_size)),
    save: if scheme.save is none { none } else { rng.bytes(bus.page_size) },
  }
}
