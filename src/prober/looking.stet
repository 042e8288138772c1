// Sends a probe, and reads what it brings into view.
part of prober

type Depth = fingerprint | whole

// The waits that the ROM needs, and that the slowest chip timed so far does.
data Timing { rom: Waits, slowest_chip: Waits }

fn Timing.of_rom() -> Timing {
  waits = reader.find_speed(bus.fixed_region)
  Timing { rom: waits, slowest_chip: waits }
}

// The save's chip may be slower than the ROM's, but timing it costs more than a few bytes do.
fn Timing.save_waits(edit self, region: Region, bytes_to_read: Size) -> Waits {
  if bytes_to_read < bus.page_size { return bus.slowest }

  waits = reader.find_speed(region)
  @slowest_chip = max(@slowest_chip, waits)
  waits
}

spec fn was_seen(sighting: Sighting) -> Bool {
  Sighting { probe, region, content } = sighting
  look(probe, region) returned content
}

spec fn are_all_kept(evidence: Evidence) -> Bool {
  every look(probe, region) returned content {
    evidence.sightings.has(Sighting { probe, region, content })
  }
}

// With no scheme left, every probe would pass for safe.
spec fn is_known_safe(sent: Probe, evidence: Evidence) -> Bool {
  evidence.remaining.size > 0 and probe.is_safe_under_all(sent, evidence.remaining)
}

fn carry_out(step: Step, depth: Depth, edit timing: Timing, edit evidence: Evidence) {
  proved require is_known_safe(step.probe, evidence)
  claim before Probe.send(sent) { sent == step.probe }
  claim never uses Bus.write except [stray.send_watched]
  claim if step.probe.writes.is_empty() { Bus.write never called }
  claim if succeeds { is_known_safe(step.probe, evidence) }
  claim every sighting in evidence.sightings {
    (old evidence).sightings.has(sighting) or was_seen(sighting)
  }

  claim every sighting in (old evidence).sightings { evidence.sightings.has(sighting) }
  claim are_all_kept(evidence)

  for region in step.regions {
    content = look(step.probe, region, depth, edit timing, evidence)
    evidence.record(Sighting { probe: copy step.probe, region, content })
    if evidence.remaining.is_empty() { fail NoSchemeFits {} }
  }
}

spec fn never_answered(region: Region) -> Bool {
  reader.answers(region) returned false and reader.answers never returned true
}

// Both pulls gave each of these bytes at its own address, or else the region never answered.
spec fn is_confirmed(region: Region, content: Content) -> Bool {
  match content {
    :silent => never_answered(region)
    :sampled(samples) => every sample in samples {
      reader.both_pulls_gave(region.address(sample.offset), sample.byte)
    }
    :whole(bytes) => every offset, byte in bytes {
      reader.both_pulls_gave(region.address(offset), byte)
    }
  }
}

fn look(
  sent: Probe,
  region: Region,
  depth: Depth,
  edit timing: Timing,
  evidence: Evidence,
) -> Content {
  claim before stray.send_watched(probe, known) { probe == sent and identical(known, evidence) }
  claim never uses Bus except [read_after]
  claim if succeeds { is_confirmed(region, result) }

  offsets = match depth {
    :whole => reader.every_offset
    :fingerprint => evidence.fingerprint_offsets
  }

  bytes = read_after(sent, region, offsets, edit timing, evidence) else return :silent
  prove every i, offset in reader.every_offset { offset == i }

  match depth {
    :whole => :whole(bytes)
    :fingerprint =>
      :sampled(List.filled_by(offsets.size, i => Sample { offset: offsets[i], byte: bytes[i] }))
  }
}

// Returns the bytes that are at these offsets after a probe, or none if the region is silent.
//
// Nothing confirms a write, and one that's garbled can bring up the wrong page. So the probe is
// sent afresh for each pull, and the two passes have to agree.
fn read_after(
  sent: Probe,
  region: Region,
  offsets: [Offset],
  edit timing: Timing,
  evidence: Evidence,
) -> List<u8>? {
  claim before stray.send_watched(probe, known) { probe == sent and identical(known, evidence) }

  claim before reader.answers { stray.send_watched returned _ }
  claim before reader.skim { stray.send_watched returned _ }
  claim before reader.confirm {
    after reader.skim returned _ { stray.send_watched returned _ }
  }

  claim if succeeds {
    match result {
      none => never_answered(region)
      some(bytes) => bytes.size == offsets.size
        and every i, offset in offsets { reader.both_pulls_gave(region.address(offset), bytes[i]) }
    }
  }

  stray.send_watched(sent, evidence)
  if not reader.answers(region) {
    stray.send_watched(sent, evidence)
    if reader.answers(region) { fail reader.Unsteady { address: region.start } }
    return none
  }

  may_be_save = evidence.remaining.any(scheme => sent.page_at(scheme, region) == :save)
  waits = if may_be_save { timing.save_waits(region, offsets.size) } else { timing.rom }
  bytes = reader.skim(region, offsets, waits)
  stray.send_watched(sent, evidence)
  reader.confirm(region, offsets, waits, bytes)
  bytes
}
