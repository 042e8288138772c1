// What a peek is asked to show, and how that's written on the command line.
import ./bus { Offset, Region, Write }
import ./probe { Probe }

pub const line_size = 16

pub type LineStart = u16 where it % line_size == 0

// With many more, even faint dirt would garble every sending alike, and the reads would agree on
// the wrong line.
pub const max_writes = 256

// The line of bytes at this address, after this probe.
pub data Request { address: LineStart, probe: Probe } where probe.writes.size <= max_writes

// Holds a wrong argument as it was given.
pub type Malformed = address(Text) | write(Text) | too_many_writes

pub fn parse(address: Str, writes: [Text]) -> Request {
  claim if succeeds { result.probe.writes.size == writes.size <= 256 }
  claim if fails Malformed.too_many_writes { writes.size > 256 }

  start = parse_line_start(address) else fail Malformed.address(address)
  var probe = Probe {}
  for text in writes {
    probe.writes.push(parse_write(text) else fail Malformed.write(text))
  }

  if probe.writes.size > max_writes { fail Malformed.too_many_writes }
  Request { address: start, probe }
}

fn parse_line_start(text: Str) -> LineStart? { LineStart.of(u16(try parse_hex(text, digits: 4))) }

fn parse_write(text: Str) -> Write? {
  (address, value) = text.cut('=')
  Write {
    address: u16(try parse_hex(address, digits: 4)),
    value: u8(try parse_hex(try value, digits: 2)),
  }
}

fn parse_hex(text: Str, digits: Size) -> Int? {
  if text.size == digits { text.parse_digits(16) } else { none }
}

pub fn Request.region(self) -> Region { bus.region_of(@address) }

pub fn Request.offsets(self) -> List<Offset> {
  List.filled_by(line_size, i => Offset(@address % bus.page_size + i))
}
