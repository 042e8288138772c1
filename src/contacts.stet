// Checks every contact with slow reads alone, since a write over a dirty one could land anywhere.
import ./bus { AddressBit, Bus, DataBit, Pin, Pull }
import ./reader { Reading }

// A contact that's open on 5% of cycles gets through this many trials about twice in a million
// runs.
const trials = 256

// Before a write, each contact needs this many more. One that's open on 0.5% of cycles then gets
// through in under one run in a billion. src/prober/preparation.stet says where each gets them.
pub const further_trials = 4096

// A pin that spoils one in this many of another's trials is sure to fail its own, so it can be left
// to them.
const frequent = 8

// A chip of 4, 2 or 1 KiB repeats within its bank, and has no use for these pins.
const idle_on_small_chips: List<List<Pin>> = [
  [:address(12)],
  [:address(11), :address(12)],
  [:address(10), :address(11), :address(12)],
]

// Pins that are either idle or dead, which reads can't tell apart. All the others passed.
pub type Unchecked = List<Pin> where it.size > 0

pub type Fault = no_answer | suspect(List<Pin>) | looks_small(Unchecked)

// Whether the run goes on to write if the check passes.
pub type Purpose = reading | writing

pub fn check(purpose: Purpose) {
  claim never uses Bus.write

  // The address pins are judged by the data that comes back, so the data pins go first.
  var suspects = suspect_data_pins()
  if suspects.is_empty() { suspects = suspect_address_pins(purpose) }
  if not suspects.is_empty() { fail Fault.suspect(suspects) }
}

// An open data pin follows the pull, whatever the byte is.
fn suspect_data_pins() -> List<Pin> {
  var ever_open: u8 = 0, always_open: u8 = 0xff
  for _ in 0..trials {
    open = slow_read(reader.top_address, :up) ^ slow_read(reader.top_address, :down)
    ever_open |= open
    always_open &= open
  }

  if always_open == 0xff { fail Fault.no_answer }
  bus.pins.filter(pin => pin is :data(bit) and ((ever_open >> bit) & 1) == 1)
}

fn suspect_address_pins(purpose: Purpose) -> List<Pin> {
  var suspects = Set<Pin>(), survey = Survey {}
  for bit in 0..15 { suspects.extend(survey.try_pin(bit, trials)) }

  // A15 is high in every read of the ROM, so it can only get its further trials here. It comes
  // last, so a cartridge that looks small, and is never written to, is spared them.
  will_write = purpose == :writing and suspects.is_empty()
  suspects.extend(survey.try_pin(15, if will_write { trials + further_trials } else { trials }))

  if suspects.is_empty() and survey.unsteady_at is some(address) {
    fail reader.Unsteady { address }
  }

  // With no misread, a pin is a suspect only for never making a difference.
  named = bus.pins.filter(pin => suspects.has(pin))
  if survey.unsteady_at is none and idle_on_small_chips.has(named) { fail Fault.looks_small(named) }
  named
}

// What's been read so far, and a place where reads disagreed, if any did.
data Survey { readings: Map<u16, Reading> = Map(), unsteady_at: u16? = none }

// A read with one address pin low, which would give another value if that pin were open.
data Witness { address: u16, pull: Pull, expected: u8 }

// Gives an address pin this many trials, and returns the pins that they put under suspicion.
fn Survey.try_pin(edit self, bit: AddressBit, reads: Size) -> List<Pin> {
  witness = @find_witness(bit) else return [:address(bit)]
  misreads = witness.misreads(reads)
  if misreads.is_empty() { return [] }

  @unsteady_at = witness.address
  var culprits = @culprits(witness, misreads)
  if misreads.size >= reads / frequent { culprits.retain(pin => pin == :address(bit)) }
  culprits
}

// Returns none if the pin never makes a difference. The first pair that's tried has every other pin
// high, and the pull is chosen so that no data pin gives the same value. A misread then has just
// one explanation.
fn Survey.find_witness(edit self, bit: AddressBit) -> Witness? {
  pin = u16(1) << bit
  for offset in reader.scattered_offsets {
    for region in [bus.fixed_region, bus.window] {
      address = region.address(offset) & ~pin
      low = @reading(address)
      high = @reading(address | pin)
      for pull in Pull.all {
        (some(expected), some(if_open)) = (level(low, pull), level(high, pull)) else continue
        witness = Witness { address, pull, expected }
        if if_open == expected or witness.is_mimicked_by_data_pin(if_open) { continue }
        if @reads_the_same_again(address) { return witness }
        break
      }
    }
  }

  none
}

// Every pin that could have caused one of these misreads by itself. A contact that seldom drops out
// is as likely to do so during another pin's trial as during its own.
fn Survey.culprits(edit self, witness: Witness, misreads: [u8]) -> List<Pin> {
  var culprits = List<Pin>()
  for pin in bus.pins {
    if_open = match pin {
      :address(bit) => level(@reading(witness.address | (u16(1) << bit)), witness.pull)
      :data(bit) => witness.with_data_open(bit)
    }

    if if_open is some(byte) and misreads.has(byte) { culprits.push(pin) }
  }

  culprits
}

// In a long search, two dropouts in a row can pass for a difference.
fn Survey.reads_the_same_again(edit self, address: u16) -> Bool {
  first = @readings.swap_remove(address)
  if @reading(address) == first { return true }

  @unsteady_at = address
  false
}

// Tries again while the two pulls disagree, since that doesn't say which pin is at fault.
fn Survey.reading(edit self, address: u16) -> Reading {
  if @readings.get(address) is some(known) { return known }

  var reading = reader.read(address, bus.slowest)
  for _ in 0..trials {
    if reading is :byte(_) | :silent { break }
    @unsteady_at = address
    reading = reader.read(address, bus.slowest)
  }

  @readings[address] = reading
  reading
}

// What a single read gives where this reading was taken, or none if that varies.
fn level(reading: Reading, pull: Pull) -> u8? {
  match reading {
    :byte(byte) => byte
    :silent => pull.applied_to(0, undriven: 0xff)
    :partial | :conflicting => none
  }
}

fn Witness.with_data_open(self, bit: DataBit) -> u8 {
  @pull.applied_to(@expected, undriven: u8(1) << bit)
}

fn Witness.is_mimicked_by_data_pin(self, misread: u8) -> Bool {
  any bit in 0..8 { @with_data_open(bit) == misread }
}

fn Witness.misreads(self, reads: Size) -> List<u8> {
  var misreads = List<u8>()
  for _ in 0..reads {
    byte = slow_read(@address, @pull)
    if byte != @expected { misreads.push(byte) }
  }

  misreads
}

fn slow_read(address: u16, pull: Pull) -> u8 { Bus.read(address, bus.slowest, pull) }
