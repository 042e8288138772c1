// Runs a whole dump, or a peek. All that it knows of the cartridge comes through the Bus port.
part prober/preparation, prober/looking, prober/peek

import ./bus { Bus, Offset, Pin, Region, Waits }
import ./contacts
import ./content { Content, Sample }
import ./evidence { Evidence, Sighting, is_read_from }
import ./image { Image }
import ./padding
import ./planner { Step }
import ./probe { Probe, Unsafe }
import ./reader
import ./request { Request }
import ./scheme { Scheme }
import ./stray

// `image` follows the simplest scheme that fits, and holds every page that was read in full.
pub type Dump {
  pub readonly waits: Waits,  // The fewest at which every page that was read is reliable.
  pub readonly unchecked_pins: List<Pin>,  // If one is dead, part of every page is missing.
  pub readonly evidence: Evidence,
  pub readonly image: Image,
}
  claim @evidence.remaining.first() == @image.scheme and is_read_from(@image, @evidence.sightings)

pub data NoSchemeFits {}

// Whose pages are read in full. The simplest scheme's leave out the banks that look like mirrors.
pub type Coverage = every_scheme | simplest_scheme

pub fn dump(coverage: Coverage = :every_scheme, allows_small_chip: Bool = false) -> Dump {
  claim never uses Bus.write except [carry_out]

  // Whatever the options are, nothing is written unless every contact has passed all its trials.
  claim before Bus.write {
    contacts.check(contacts.Purpose.writing) returned _ and padding.try_hidden_pins returned _
  }

  // Only a cartridge that looks small is read without passing, and only if that's allowed.
  claim before carry_out {
    contacts.check returned _
      or (allows_small_chip and contacts.check failed contacts.Fault(:looks_small(_)))
  }

  claim if succeeds { allows_small_chip or contacts.check never failed }

  // The dump names just the pins that were left unchecked.
  claim if succeeds {
    result.unchecked_pins.is_empty() == contacts.check never failed
  }

  claim if succeeds and not result.unchecked_pins.is_empty() {
    any contacts.check failed contacts.Fault(:looks_small(pins)) { pins == result.unchecked_pins }
  }

  // A small chip gets the same care as any other.
  claim if succeeds { padding.try_hidden_pins returned _ }

  // The evidence is just what was seen.
  claim if succeeds {
    every sighting in result.evidence.sightings { was_seen(sighting) }
  }

  claim if succeeds { are_all_kept(result.evidence) }

  var Preparation { unchecked_pins, timing, evidence } = prepare(allows_small_chip)

  // Every further step takes writes, which could land anywhere over an unchecked contact.
  while unchecked_pins.is_empty() {
    invariant evidence.remaining.size > 0
    invariant every sighting in evidence.sightings { was_seen(sighting) }
    invariant are_all_kept(evidence)

    // A fingerprint costs a few dozen cycles and a page costs 16,384, so fingerprints go first.
    while planner.separating_step(evidence) is some(trial) {
      carry_out(trial, :fingerprint, edit timing, edit evidence)
    }

    wanted = match coverage {
      :every_scheme => evidence.remaining.size
      :simplest_scheme => 1
    }

    step = planner.reading_step(evidence, evidence.remaining[..wanted]) else break
    carry_out(step, :whole, edit timing, edit evidence)
  }

  // A page is out of reach only behind a register that was never written, and then the same board
  // with no register fits too.
  image = evidence.image(evidence.remaining[0]) else panic("the simplest scheme is within reach")
  Dump { waits: timing.slowest_chip, unchecked_pins, evidence, image }
}
