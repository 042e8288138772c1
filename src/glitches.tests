// Contacts that drop out, either now and then or on cycles that the test chooses.
import ./bus { Bus, Pin, Pull, Waits }
import ./image { Image }
import ./sim/cartridge { Cartridge, Dirt }

const grades = 300

type Grade = Int where 1 <= it <= grades

// Dirt for a test to generate. Each test says how dirty the worst grade is.
pub data Smudge { pin: Pin, grade: Grade }

pub fn Smudge.up_to(self, percent: F64) -> Dirt {
  Dirt { pin: @pin, percent: percent * F64(@grade) / F64(grades) }
}

// Reads and writes are each numbered from 0, and a run counts both together.
pub type Cycle = read(Int) | write(Int) | run(from: Int, length: Int)

pub data Dropout { pin: Pin, on: Cycle }

// A cartridge with a contact that drops out just once.
pub data Glitchy { inner: Cartridge, dropout: Dropout }

pub fn Glitchy.new(image: Image, dropout: Dropout) -> Glitchy {
  Glitchy { inner: Cartridge(image), dropout }
}

// Returns the address pins and the data pins that are open.
fn Glitchy.open_on(self, cycle: Cycle) -> (u16, u8) {
  is_open = match @dropout.on {
    :run(from, length) => from <= @inner.meter.reads + @inner.meter.writes < from + length
    :read(_) | :write(_) => cycle == @dropout.on
  }

  if not is_open { return (0, 0) }
  match @dropout.pin {
    :address(bit) => (u16(1) << bit, 0)
    :data(bit) => (0, u8(1) << bit)
  }
}

pub Glitchy is Bus {
  fn read(edit self, address: u16, waits: Waits, pull: Pull) -> u8 {
    (open_address, open_data) = @open_on(:read(@inner.meter.reads))
    byte = with Bus = edit @inner { Bus.read(address | open_address, waits, pull) }
    pull.applied_to(byte, undriven: open_data)
  }

  fn write(edit self, address: u16, value: u8) {
    (open_address, open_data) = @open_on(:write(@inner.meter.writes))
    with Bus = edit @inner { Bus.write(address | open_address, value | open_data) }
  }

  fn reset(edit self) {
    with Bus = edit @inner { Bus.reset() }
  }
}
