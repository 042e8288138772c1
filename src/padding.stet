// Makes up for the trials that a padded ROM doesn't give its contacts.
//
// The first look at a full ROM tries each address pin thousands of times. In padding, a dropout
// brings the same byte and doesn't show. A pin could then be dirty enough to spoil both reads of
// one of the few bytes that matter, and still go unnoticed.
import ./bus { Bus, Offset, PageBytes, Pin, Waits }
import ./contacts { further_trials }
import ./evidence { Evidence }
import ./reader

// A0 to A12, which choose a byte within a page.
const offset_pins = 13

// A byte of the ROM, and a mask of the pins whose dropout would bring a different one.
data Place { address: u16, byte: u8, shows: u16 }

// Reads telling bytes again, until every offset pin that passed the check has had its trials.
pub fn try_hidden_pins(evidence: Evidence, waits: Waits, unchecked: [Pin]) {
  claim never uses Bus.write

  places = places_seen(evidence)
  var untried = seldom_shown(places)
  loop {
    best =
      places.max_by(place => (place.shows & untried).count_ones()) else panic("a ROM has bytes")
    if (best.shows & untried) == 0 { break }
    for _ in 0..further_trials {
      if Bus.read(best.address, waits, :up) != best.byte {
        fail reader.Unsteady { address: best.address }
      }
    }

    untried &= ~best.shows
  }

  // Some byte showed each of these pins to the check, so it has since been misread twice alike.
  vanished = bus.pins.filter(pin => {
    pin is :address(bit) and ((untried >> bit) & 1) == 1 and not unchecked.has(pin)
  })

  if not vanished.is_empty() { fail contacts.Fault.suspect(vanished) }
}

fn places_seen(evidence: Evidence) -> List<Place> {
  var places = List<Place>()
  for region in [bus.fixed_region, bus.window] {
    bytes = evidence.first_look(region) else panic("every scheme shows a bank there at first")
    for offset in reader.every_offset {
      places.push(Place {
        address: region.address(offset),
        byte: bytes[offset],
        shows: pins_shown(bytes, offset),
      })
    }
  }

  places
}

fn pins_shown(bytes: PageBytes, offset: Offset) -> u16 {
  var shown: u16 = 0
  for bit in 0..offset_pins {
    if bytes[offset | (1 << bit)] != bytes[offset] { shown |= u16(1) << bit }
  }

  shown
}

// The first look read each place twice.
fn seldom_shown(places: [Place]) -> u16 {
  var pins: u16 = 0
  for bit in 0..offset_pins {
    pin = u16(1) << bit
    if 2 * places.count(place => (place.shows & pin) != 0) < further_trials { pins |= pin }
  }

  pins
}
