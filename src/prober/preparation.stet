// All that has to happen before a run's first write, in a dump and a peek alike.
//
// A write over a dirty contact could land anywhere, so each contact must first have its trials:
// reads that would come out wrong if it dropped out. The contact check gives every one a few. This
// is where each gets its `contacts.further_trials`:
//
//   D0 to D7   The first look, which reads every byte with both pulls.
//   A0 to A12  The first look, wherever the ROM's bytes differ. src/padding.stet makes up for any
//              that a padded ROM leaves short.
//   A13, A14   The first look at the window, where a dropout moves the read to a silent region.
//   A15        The contact check itself, since this pin is high in every read of the ROM.
part of prober

// The run may go on to write only if no pin is unchecked.
data Preparation { unchecked_pins: List<Pin>, timing: Timing, evidence: Evidence }

fn prepare(allows_small_chip: Bool = false) -> Preparation {
  claim Bus.write never called
  claim if succeeds { padding.try_hidden_pins returned _ }
  claim if succeeds {
    if result.unchecked_pins.is_empty() {
      contacts.check(contacts.Purpose.writing) returned _ and contacts.check never failed
    } else {
      allows_small_chip and any contacts.check failed contacts.Fault(:looks_small(pins)) {
        pins == result.unchecked_pins
      }
    }
  }

  // The evidence is just what was seen, and some scheme fits it.
  claim if succeeds {
    result.evidence.remaining.size > 0
      and are_all_kept(result.evidence)
      and every sighting in result.evidence.sightings { was_seen(sighting) }
  }

  var unchecked_pins = List<Pin>()
  contacts.check(:writing) catch contacts.Fault(:looks_small(pins)) {
    if not allows_small_chip { fail contacts.Fault.looks_small(pins) }
    unchecked_pins = pins
  }

  // The first look reads all that's in view at a reset, which also finds a save that's always open.
  var timing = Timing.of_rom(), evidence = Evidence()
  carry_out(Step { probe: Probe {}, regions: Region.all }, :whole, edit timing, edit evidence)
  padding.try_hidden_pins(evidence, timing.rom, unchecked_pins)
  Preparation { unchecked_pins, timing, evidence }
}
