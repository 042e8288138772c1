// Runs a whole dump, or a peek. All that it knows of the cartridge comes through the Bus port.
part prober/preparation

import ./bus { Bus, Offset, Pin, Region, Waits }
import ./contacts
import ./content { Content, Sample }
import ./evidence { Evidence, Sighting, is_read_from }
import ./image { Image }
import ./padding
import ./planner { Step }
import ./probe { Probe }
import ./reader
import ./request { Request }
import ./scheme { Scheme }
import ./stray

// `image` follows the simplest scheme that fits, and holds every page that was read in full.
pub type Dump {
  pub readonly waits: Waits,  // The fewest at which every page that was read is reliable.
  pub readonly unchecked_pins: List<Pin>,  // If one is dead, part of every page is missing.
  pub readonly evidence: Evidence,
  pub readonly image: Image,
}
  claim @evidence.remaining.first() == @image.scheme and is_read_from(@image, @evidence.sightings)

pub data NoSchemeFits {}

// Why a peek's writes weren't made, going by the schemes that still fit.
pub type Unsafe = lands_on_save | lands_after_dropout

type Depth = fingerprint | whole

// The waits that the ROM needs, and that the slowest chip timed so far does.
data Timing { rom: Waits, slowest_chip: Waits }

fn Timing.of_rom() -> Timing {
  waits = reader.find_speed(bus.fixed_region)
  Timing { rom: waits, slowest_chip: waits }
}

// Whose pages are read in full. The simplest scheme's leave out the banks that look like mirrors.
pub type Coverage = every_scheme | simplest_scheme

pub fn dump(coverage: Coverage = :every_scheme, allows_small_chip: Bool = false) -> Dump {
  claim never uses Bus.write except [carry_out]

  // Whatever the options are, nothing is written unless every contact has passed all its trials.
  claim before Bus.write {
    contacts.check(contacts.Purpose.writing) returned _ and padding.try_hidden_pins returned _
  }

  // Only a cartridge that looks small is read without passing, and only if that's allowed.
  claim before carry_out {
    contacts.check returned _
      or (allows_small_chip and contacts.check failed contacts.Fault(:looks_small(_)))
  }

  claim if succeeds { allows_small_chip or contacts.check never failed }

  // The dump names just the pins that were left unchecked.
  claim if succeeds {
    result.unchecked_pins.is_empty() == contacts.check never failed
  }

  claim if succeeds and not result.unchecked_pins.is_empty() {
    any contacts.check failed contacts.Fault(:looks_small(pins)) { pins == result.unchecked_pins }
  }

  // A small chip gets the same care as any other.
  claim if succeeds { padding.try_hidden_pins returned _ }

  // The evidence is just what was seen.
  claim if succeeds {
    every sighting in result.evidence.sightings { was_seen(sighting) }
  }

  claim if succeeds { are_all_kept(result.evidence) }

  var Preparation { unchecked_pins, timing, evidence } = prepare(allows_small_chip)

  // Every further step takes writes, which could land anywhere over an unchecked contact.
  while unchecked_pins.is_empty() {
    invariant evidence.remaining.size > 0
    invariant every sighting in evidence.sightings { was_seen(sighting) }
    invariant are_all_kept(evidence)

    // A fingerprint costs a few dozen cycles and a page costs 16,384, so fingerprints go first.
    while planner.separating_step(evidence) is some(trial) {
      carry_out(trial, :fingerprint, edit timing, edit evidence)
    }

    wanted = match coverage {
      :every_scheme => evidence.remaining.size
      :simplest_scheme => 1
    }

    step = planner.reading_step(evidence, evidence.remaining[..wanted]) else break
    carry_out(step, :whole, edit timing, edit evidence)
  }

  // A page is out of reach only behind a register that was never written, and then the same board
  // with no register fits too.
  image = evidence.image(evidence.remaining[0]) else panic("the simplest scheme is within reach")
  Dump { waits: timing.slowest_chip, unchecked_pins, evidence, image }
}

// Returns the bytes of the line, or none if the board is silent there.
pub fn peek(request: Request) -> List<u8>? {
  // Each write is in a probe that's safe, and gets the same checks first as a dump's.
  claim never uses Bus.write except [carry_out, read_line]
  claim before Bus.write {
    contacts.check(contacts.Purpose.writing) returned _ and padding.try_hidden_pins returned _
  }

  claim if request.probe.writes.is_empty() { Bus.write never called }

  // The writes are judged only after all of that, and by just what was seen.
  claim before vet(_, _, known) {
    padding.try_hidden_pins returned _ and every sighting in known.sightings { was_seen(sighting) }
  }

  claim before read_line { contacts.check returned _ }
  claim if succeeds {
    contacts.check never failed and read_line(request) returned result
  }

  // A reset alone is safe under every scheme, so it takes no evidence and no further trials.
  if request.probe.writes.is_empty() {
    contacts.check(:reading)
    var timing = Timing.of_rom()
    return read_line(request, edit timing, Evidence())
  }

  var Preparation { timing, evidence, .. } = prepare()
  vet(request.probe, edit timing, edit evidence)
  read_line(request, edit timing, evidence)
}

// Takes a dump's steps, but only until the probe is known to be safe, or known not to be.
fn vet(asked: Probe, edit timing: Timing, edit evidence: Evidence) {
  proved require evidence.remaining.size > 0
  claim if succeeds { is_safe(asked, evidence) }
  claim if fails Unsafe(_) { not is_safe(asked, evidence) }

  // It adds just what was seen.
  claim every sighting in evidence.sightings {
    (old evidence).sightings.has(sighting) or was_seen(sighting)
  }

  while hazard(asked, evidence.remaining) is some(reason) {
    invariant evidence.remaining.size > 0
    invariant every sighting in evidence.sightings {
      (old evidence).sightings.has(sighting) or was_seen(sighting)
    }

    if planner.separating_step(evidence) is some(trial) {
      carry_out(trial, :fingerprint, edit timing, edit evidence)
      continue
    }

    // Full reads can tell look-alike pages apart, which helps only if some scheme is safe.
    if evidence.remaining.all(scheme => hazard(asked, [scheme]) is not none) { fail reason }
    step = planner.reading_step(evidence, evidence.remaining) else fail reason
    carry_out(step, :whole, edit timing, edit evidence)
  }
}

fn hazard(asked: Probe, schemes: [Scheme]) -> Unsafe? {
  claim (result is none) == probe.is_safe_under_all(asked, schemes)

  if not asked.is_harmless(schemes) { return :lands_on_save }
  if asked.tolerates_dropouts(schemes) { none } else { :lands_after_dropout }
}

// Two dropouts can fool one look. In a dump, the thousands of reads around them give such a contact
// away. A line has too few for that, so it's looked at again, until it has had over 120 reads.
fn looks_needed(line: List<u8>?) -> Int {
  if line is none { 32 } else { 4 }
}

fn read_line(request: Request, edit timing: Timing, evidence: Evidence) -> List<u8>? {
  proved require is_safe(request.probe, evidence)

  // Whenever the line is read, the board has had just a reset and the request's writes.
  claim never uses Bus.write except [stray.send_watched]
  claim before Probe.send(sent) { sent == request.probe }
  claim before reader.skim { Probe.send called }
  claim if succeeds { stray.put_back never called }
  claim if request.probe.writes.is_empty() { Bus.write never called }

  claim if succeeds {
    match result {
      none => never_answered(bus.region_of(request.address))
      some(bytes) => bytes.size == 16
        and every i, byte in bytes { reader.both_pulls_gave(request.address + u16(i), byte) }
    }
  }

  (region, offsets) = (request.region(), request.offsets())
  line = read_after(request.probe, region, offsets, edit timing, evidence)
  for _ in 1..looks_needed(line) {
    if read_after(request.probe, region, offsets, edit timing, evidence) != line {
      fail reader.Unsteady { address: request.address }
    }
  }

  line
}

spec fn was_seen(sighting: Sighting) -> Bool {
  Sighting { probe, region, content } = sighting
  look(probe, region) returned content
}

spec fn are_all_kept(evidence: Evidence) -> Bool {
  every look(probe, region) returned content {
    evidence.sightings.has(Sighting { probe, region, content })
  }
}

// With no scheme left, every probe would pass for harmless.
spec fn is_safe(sent: Probe, evidence: Evidence) -> Bool {
  evidence.remaining.size > 0 and probe.is_safe_under_all(sent, evidence.remaining)
}

fn carry_out(step: Step, depth: Depth, edit timing: Timing, edit evidence: Evidence) {
  proved require is_safe(step.probe, evidence)
  claim before Probe.send(sent) { sent == step.probe }
  claim never uses Bus.write except [stray.send_watched]
  claim if step.probe.writes.is_empty() { Bus.write never called }
  claim if succeeds { is_safe(step.probe, evidence) }
  claim every sighting in evidence.sightings {
    (old evidence).sightings.has(sighting) or was_seen(sighting)
  }

  claim every sighting in (old evidence).sightings { evidence.sightings.has(sighting) }
  claim are_all_kept(evidence)

  for region in step.regions {
    content = look(step.probe, region, depth, edit timing, evidence)
    evidence.record(Sighting { probe: copy step.probe, region, content })
    if evidence.remaining.is_empty() { fail NoSchemeFits {} }
  }
}

spec fn never_answered(region: Region) -> Bool {
  reader.answers(region) returned false and reader.answers never returned true
}

// Both pulls gave each of these bytes at its own address, or else the region never answered.
spec fn is_confirmed(region: Region, content: Content) -> Bool {
  match content {
    :silent => never_answered(region)
    :sampled(samples) => every sample in samples {
      reader.both_pulls_gave(region.address(sample.offset), sample.byte)
    }
    :whole(bytes) => every offset, byte in bytes {
      reader.both_pulls_gave(region.address(offset), byte)
    }
  }
}

fn look(
  sent: Probe,
  region: Region,
  depth: Depth,
  edit timing: Timing,
  evidence: Evidence,
) -> Content {
  claim before stray.send_watched(probe, known) { probe == sent and identical(known, evidence) }
  claim never uses Bus except [read_after]
  claim if succeeds { is_confirmed(region, result) }

  offsets = match depth {
    :whole => reader.every_offset
    :fingerprint => evidence.fingerprint_offsets
  }

  bytes = read_after(sent, region, offsets, edit timing, evidence) else return :silent
  prove every i, offset in reader.every_offset { offset == i }

  match depth {
    :whole => :whole(bytes)
    :fingerprint =>
      :sampled(List.filled_by(offsets.size, i => Sample { offset: offsets[i], byte: bytes[i] }))
  }
}

// Returns the bytes that are at these offsets after a probe, or none if the region is silent.
//
// Nothing confirms a write, and one that's garbled can bring up the wrong page. So the probe is
// sent afresh for each pull, and the two passes have to agree.
fn read_after(
  sent: Probe,
  region: Region,
  offsets: [Offset],
  edit timing: Timing,
  evidence: Evidence,
) -> List<u8>? {
  claim before stray.send_watched(probe, known) { probe == sent and identical(known, evidence) }

  claim before reader.answers { stray.send_watched returned _ }
  claim before reader.skim { stray.send_watched returned _ }
  claim before reader.confirm {
    after reader.skim returned _ { stray.send_watched returned _ }
  }

  claim if succeeds {
    match result {
      none => never_answered(region)
      some(bytes) => bytes.size == offsets.size
        and every i, offset in offsets { reader.both_pulls_gave(region.address(offset), bytes[i]) }
    }
  }

  stray.send_watched(sent, evidence)
  if not reader.answers(region) {
    stray.send_watched(sent, evidence)
    if reader.answers(region) { fail reader.Unsteady { address: region.start } }
    return none
  }

  may_be_save = evidence.remaining.any(scheme => sent.page_at(scheme, region) == :save)
  waits = if may_be_save { timing.save_waits(region, offsets.size) } else { timing.rom }
  bytes = reader.skim(region, offsets, waits)
  stray.send_watched(sent, evidence)
  reader.confirm(region, offsets, waits, bytes)
  bytes
}

// The save's chip may be slower than the ROM's, but timing it costs more than a few bytes do.
fn Timing.save_waits(edit self, region: Region, bytes_to_read: Size) -> Waits {
  if bytes_to_read < bus.page_size { return bus.slowest }

  waits = reader.find_speed(region)
  @slowest_chip = max(@slowest_chip, waits)
  waits
}
