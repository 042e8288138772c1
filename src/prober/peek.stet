// Reads one line of bytes after the writes that the user gave, if those are safe.
part of prober

// Returns the bytes of the line, or none if the board is silent there.
pub fn peek(request: Request) -> List<u8>? {
  // Each write is in a probe that's safe, and gets the same checks first as a dump's.
  claim never uses Bus.write except [carry_out, read_line]
  claim before Bus.write {
    contacts.check(contacts.Purpose.writing) returned _ and padding.try_hidden_pins returned _
  }

  claim if request.probe.writes.is_empty() { Bus.write never called }

  // The writes are judged only after all of that, and by just what was seen.
  claim before vet(_, _, known) {
    padding.try_hidden_pins returned _ and every sighting in known.sightings { was_seen(sighting) }
  }

  claim before read_line { contacts.check returned _ }
  claim if succeeds {
    contacts.check never failed and read_line(request) returned result
  }

  // A reset alone is safe under every scheme, so it takes no evidence and no further trials.
  if request.probe.writes.is_empty() {
    contacts.check(:reading)
    var timing = Timing.of_rom()
    return read_line(request, edit timing, Evidence())
  }

  var Preparation { timing, evidence, .. } = prepare()
  vet(request.probe, edit timing, edit evidence)
  read_line(request, edit timing, evidence)
}

// Takes a dump's steps, but only until the probe is known to be safe, or known not to be.
fn vet(asked: Probe, edit timing: Timing, edit evidence: Evidence) {
  proved require evidence.remaining.size > 0
  claim if succeeds { is_known_safe(asked, evidence) }
  claim if fails Unsafe(_) { not is_known_safe(asked, evidence) }

  // It adds just what was seen.
  claim every sighting in evidence.sightings {
    (old evidence).sightings.has(sighting) or was_seen(sighting)
  }

  while asked.hazard(evidence.remaining) is some(reason) {
    invariant evidence.remaining.size > 0
    invariant every sighting in evidence.sightings {
      (old evidence).sightings.has(sighting) or was_seen(sighting)
    }

    if planner.separating_step(evidence) is some(trial) {
      carry_out(trial, :fingerprint, edit timing, edit evidence)
      continue
    }

    // Full reads can tell look-alike pages apart, which helps only if some scheme is safe.
    if evidence.remaining.all(scheme => not asked.is_safe([scheme])) { fail reason }
    step = planner.reading_step(evidence, evidence.remaining) else fail reason
    carry_out(step, :whole, edit timing, edit evidence)
  }
}

// Two dropouts can fool one look. In a dump, the thousands of reads around them give such a contact
// away. A line has too few for that, so it's looked at again, until it has had over 120 reads.
fn looks_needed(line: List<u8>?) -> Int {
  if line is none { 32 } else { 4 }
}

fn read_line(request: Request, edit timing: Timing, evidence: Evidence) -> List<u8>? {
  proved require is_known_safe(request.probe, evidence)

  // Whenever the line is read, the board has had just a reset and the request's writes.
  claim never uses Bus.write except [stray.send_watched]
  claim before Probe.send(sent) { sent == request.probe }
  claim before reader.skim { Probe.send called }
  claim if succeeds { stray.put_back never called }
  claim if request.probe.writes.is_empty() { Bus.write never called }

  claim if succeeds {
    match result {
      none => never_answered(bus.region_of(request.address))
      some(bytes) => bytes.size == 16
        and every i, byte in bytes { reader.both_pulls_gave(request.address + u16(i), byte) }
    }
  }

  (region, offsets) = (request.region(), request.offsets())
  line = read_after(request.probe, region, offsets, edit timing, evidence)
  for _ in 1..looks_needed(line) {
    if read_after(request.probe, region, offsets, edit timing, evidence) != line {
      fail reader.Unsteady { address: request.address }
    }
  }

  line
}
