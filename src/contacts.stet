// Checks every contact with slow reads alone, since a write over a dirty one could land anywhere.
import ./bus { AddressBit, Bus, Pin, Pull }
import ./reader { Reading }

// A contact that's open on 5% of cycles gets through this many trials about twice in a million
// runs.
const trials = 256

pub type Fault = no_answer | suspect(List<Pin>)

pub fn check() {
  claim never uses Bus.write

  // The address pins are judged by the data that comes back, so the data pins go first.
  var suspects = suspect_data_pins()
  if suspects.is_empty() { suspects = suspect_address_pins() }
  if not suspects.is_empty() { fail Fault.suspect(suspects) }
}

// An open data pin follows the pull, whatever the byte is.
fn suspect_data_pins() -> List<Pin> {
  var ever_open: u8 = 0, always_open: u8 = 0xff
  for _ in 0..trials {
    open = slow_read(reader.top_address, :up) ^ slow_read(reader.top_address, :down)
    ever_open |= open
    always_open &= open
  }

  if always_open == 0xff { fail Fault.no_answer }
  bus.pins.filter(pin => pin is :data(bit) and ((ever_open >> bit) & 1) == 1)
}

fn suspect_address_pins() -> List<Pin> {
  var suspects = List<Pin>(), readings = Map<u16, Reading>()
  for bit in 0..16 {
    is_sound = find_witness(bit, edit readings) is some(witness) and witness.is_steady()
    if not is_sound { suspects.push(:address(bit)) }
  }

  suspects
}

// A read with one address pin low, which would give another value if that pin were open.
data Witness { address: u16, pull: Pull, expected: u8 }

// Returns none if the pin never makes a difference, or if its reads are unsteady. The first pair
// that's tried has every other pin high, so that another pin's dirt can't be blamed on this one.
fn find_witness(bit: AddressBit, edit readings: Map<u16, Reading>) -> Witness? {
  pin = u16(1) << bit
  for offset in reader.scattered_offsets {
    for region in [bus.fixed_region, bus.window] {
      address = region.address(offset) & ~pin
      low = cached_read(address, edit readings)
      high = cached_read(address | pin, edit readings)
      for pull in Pull.all {
        expected = try level(low, pull)
        if expected != try level(high, pull) { return Witness { address, pull, expected } }
      }
    }
  }

  none
}

fn cached_read(address: u16, edit readings: Map<u16, Reading>) -> Reading {
  readings.get_or_insert_by(address, () => reader.read(address, bus.slowest))
}

// What a single read gives where this reading was taken, or none if that varies.
fn level(reading: Reading, pull: Pull) -> u8? {
  match reading {
    :byte(byte) => byte
    :silent => pull.applied_to(0, undriven: 0xff)
    :partial | :conflicting => none
  }
}

fn Witness.is_steady(self) -> Bool {
  for _ in 0..trials {
    if slow_read(@address, @pull) != @expected { return false }
  }

  true
}

fn slow_read(address: u16, pull: Pull) -> u8 { Bus.read(address, bus.slowest, pull) }
