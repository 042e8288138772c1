// The console's cartridge slot: 16 address pins, 8 data pins and a reset line.
import json { Json }

// A ROM bank, the save memory and a region of the address space are all this many bytes.
pub const page_size = 0x2000

pub type Offset = Int where 0 <= it < page_size
pub type PageBytes = List<u8> where it.size == page_size

// Boards decode only the top three address pins, which divide the addresses into eight regions.
pub table Region | start: u16 {
  x0000          | 0x0000
  x2000          | 0x2000
  x4000          | 0x4000
  x6000          | 0x6000
  x8000          | 0x8000
  xa000          | 0xa000
  xc000          | 0xc000
  xe000          | 0xe000
}

pub Region is Json {
  x0000 as "0000-1FFF"
  x2000 as "2000-3FFF"
  x4000 as "4000-5FFF"
  x6000 as "6000-7FFF"
  x8000 as "8000-9FFF"
  xa000 as "A000-BFFF"
  xc000 as "C000-DFFF"
  xe000 as "E000-FFFF"
}

// The console expects the switched bank here, and the bank that it starts from at the top.
pub const window = Region.x8000
pub const fixed_region = Region.xe000

pub fn region_of(address: u16) -> Region { Region.all[address >> 13] }
pub fn Region.address(self, offset: Offset) -> u16 { @start + u16(offset) }

// How many extra ticks a read waits before it samples the data pins. Every chip answers within
// `slowest`.
pub type Waits = Int where 0 <= it <= slowest
pub const slowest = 7

// Weak resistors hold each data pin at this level until the cartridge drives it.
pub type Pull = up | down

// What the slot sees of a byte if its `undriven` bits are late, cut off or not sent at all.
pub fn Pull.applied_to(self, byte: u8, undriven: u8) -> u8 {
  match self {
    :up => byte | undriven
    :down => byte & ~undriven
  }
}

// Each operation is one bus cycle.
pub port Bus {
  read(address: u16, waits: Waits, pull: Pull) -> u8
  write(address: u16, value: u8)
  reset()
}

pub data Write { address: u16, value: u8 }

pub type AddressBit = Int where 0 <= it < 16
pub type DataBit = Int where 0 <= it < 8
pub type Pin = address(AddressBit) | data(DataBit)

pub const pins: List<Pin> =
  List.filled_by(16, bit => Pin.address(bit)) + List.filled_by(8, bit => Pin.data(bit))

// What the board sees of a write while this pin's contact is open, which it takes for a 1.
pub fn Write.with_open(self, pin: Pin) -> Write {
  match pin {
    :address(bit) => Write { ..self, address: @address | (u16(1) << bit) }
    :data(bit) => Write { ..self, value: @value | (u8(1) << bit) }
  }
}

pub Pin is Shown {
  fn text(self) -> Text {
    match self {
      :address(bit) => "A{bit}"
      :data(bit) => "D{bit}"
    }
  }
}

pub Pin is FromText {
  misfit = "must be a pin from A0 to A15, or from D0 to D7"
  fn read(text: Str) -> Pin? { pins.first_where(pin => "{pin}" == text) }
}

test "a region holds its own addresses" (region: Region, offset: Offset) {
  expect region_of(region.address(offset)) == region
}
