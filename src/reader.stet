// Reads that confirm themselves, and the search for a speed at which they succeed.
//
// A bit that's late or cut off shows the level that it's pulled to. So each byte is read once with
// each pull, and believed only if the two agree.
import ./bus { Bus, Offset, Pull, Region, Waits }

pub type Reading =
  | byte(u8)
  | silent       // No bit was driven.
  | partial      // Some bits weren't driven.
  | conflicting  // A bit was driven both ways, so the two reads reached different addresses.

pub data Unsteady { address: u16 }

pub fn interpret(pulled_up: u8, pulled_down: u8) -> Reading {
  if pulled_up == pulled_down { return :byte(pulled_up) }
  if (pulled_down & ~pulled_up) != 0 { return :conflicting }
  if pulled_up == 0xff and pulled_down == 0 { :silent } else { :partial }
}

// Whichever bits each read misses, a byte that's believed is the one that's stored.
pub proof fn missed_bits_never_pass(stored: u8, missed_up: u8, missed_down: u8) {
  spec reading =
    interpret(Pull.up.applied_to(stored, missed_up), Pull.down.applied_to(stored, missed_down))

  claim if reading is :byte(byte) { byte == stored }
  claim if missed_up == 0 and missed_down == 0 { reading == :byte(stored) }
}

pub fn read(address: u16, waits: Waits) -> Reading {
  claim if result is :byte(byte) {
    Bus.read(address, waits, :up) returned byte and Bus.read(address, waits, :down) returned byte
  }

  interpret(Bus.read(address, waits, :up), Bus.read(address, waits, :down))
}

// Every board answers here, and every address pin is already high, so an open one changes nothing.
pub const top_address: u16 = 0xffff

// With one wait too few, a byte of FF still passes nine trials in ten. A later miss is blamed on
// the contacts, so such a speed mustn't get through.
const speed_trials = 160

// Returns the fewest waits at which a run of reads from this region's chip all succeed.
pub fn find_speed(region: Region) -> Waits {
  for waits in 0..bus.slowest {
    if is_reliable(region.address(bus.page_size - 1), waits) { return waits }
  }

  bus.slowest
}

fn is_reliable(address: u16, waits: Waits) -> Bool {
  for _ in 0..speed_trials {
    if read(address, waits) is not :byte(_) { return false }
  }

  true
}

// Only the slowest read can tell a silent region from a slow chip.
pub fn answers(region: Region) -> Bool {
  claim if succeeds and not result {
    Bus.read(region.start, bus.slowest, :up) returned 0xff
      and Bus.read(region.start, bus.slowest, :down) returned 0
  }

  match read(region.start, bus.slowest) {
    :byte(_) => true
    :silent => false
    :partial | :conflicting => fail Unsteady { address: region.start }
  }
}

// A miss is never retried, since it may be the only sign of a contact that seldom drops out.
pub fn read_byte(address: u16, waits: Waits) -> u8 {
  :byte(byte) = read(address, waits) else fail Unsteady { address }
  byte
}

spec fn pull_gave(address: u16, pull: Pull, byte: u8) -> Bool {
  Bus.read(address, _, pull) returned byte
}

pub spec fn both_pulls_gave(address: u16, byte: u8) -> Bool {
  pull_gave(address, :up, byte) and pull_gave(address, :down, byte)
}

spec fn pull_gave_each(region: Region, offsets: [Offset], pull: Pull, bytes: [u8]) -> Bool {
  bytes.size == offsets.size
    and every i, offset in offsets { pull_gave(region.address(offset), pull, bytes[i]) }
}

// The first of two passes over a region. Its bytes can't be believed until they're confirmed.
pub fn skim(region: Region, offsets: [Offset], waits: Waits) -> List<u8> {
  claim pull_gave_each(region, offsets, :up, result)

  var bytes = List<u8>()
  for offset in offsets { bytes.push(Bus.read(region.address(offset), waits, :up)) }
  bytes
}

// The second pass, which fails unless the other pull gives the same bytes.
pub fn confirm(region: Region, offsets: [Offset], waits: Waits, skimmed: [u8]) {
  require skimmed.size == offsets.size
  claim if succeeds { pull_gave_each(region, offsets, :down, skimmed) }

  // A region that has fallen silent or slow would pass for a page of zeros.
  _ = read_byte(region.start, waits)

  for i, offset in offsets {
    address = region.address(offset)
    if Bus.read(address, waits, :down) != skimmed[i] { fail Unsteady { address } }
  }
}

pub const every_offset: List<Offset> = List.filled_by(bus.page_size, offset => Offset(offset))

// Every offset once, starting with the last. The odd stride is near the page's golden section, so
// the first few are spread evenly and don't all land in one run of padding.
pub const scattered_offsets: List<Offset> =
  List.filled_by(bus.page_size, i => Offset((bus.page_size - 1 + i * 5063) % bus.page_size))
