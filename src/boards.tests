// Boards and contents that several tests use.
import ./image { Image }
import ./scheme { Register, Save, Scheme }
import ./sim/mystery { random_image }

pub const by_data = Register { at: :x2000, source: :data_pins, past_end: :silent }
pub const mirrored = Register { ..by_data, past_end: :mirrored }

pub const open_save = Save { at: :x6000, gate: :always_open }

pub const keyed = Scheme {
  banks: 4,
  fixed_bank: :last,
  register: by_data,
  save: Save { at: :x6000, gate: :key },
}

// Every write to this board's register would land on its save.
pub const save_over_register = Scheme { ..keyed, save: Save { ..open_save, at: :x2000 } }

pub const plain = Scheme { banks: 2, fixed_bank: :last, register: none, save: none }
pub const ungated = Scheme { ..plain, save: open_save }
pub const lone = Scheme { banks: 1, fixed_bank: :first, register: none, save: none }

// The sizes of chip that leave A12, A11 and A12, or A10 to A12 with nothing to choose.
pub table SmallChip | bytes: Size | idle_pins: Str {
  four_kib          | 0x1000      | "A12"
  two_kib           | 0x800       | "A11, A12"
  one_kib           | 0x400       | "A10, A11, A12"
}

// Each bank shows its first so many bytes over and over.
pub fn repeating(take image: Image, bytes: Size) -> Image {
  for edit bank in image.banks {
    bank = List.filled_by(bank.size, offset => bank[offset % bytes])
  }

  image
}

// How many bytes of a page hold something. The rest are padding.
pub table Fill | used: Size {
  unused       | 0
  stub         | 20
  short        | 3000
  full         | 0x2000
}

// Contents as a real cartridge has them. Banks past the end of `fills` are unused, but the console
// starts from the fixed bank, so that always has some code.
pub fn padded_image(
  scheme: Scheme,
  fills: [Fill],
  save_fill: Fill = :unused,
  seed: Int = 0,
) -> Image {
  var image = random_image(scheme, seed)
  fixed = if scheme.fixed_bank == :first { 0 } else { scheme.banks - 1 }
  for bank, edit bytes in image.banks {
    fill = fills.get(bank) else :unused
    bytes[(if bank == fixed and fill == :unused { Fill.stub } else { fill }).used..].fill(0xff)
  }

  if edit image.save is some(save) { save[save_fill.used..].fill(0xff) }
  image
}

// A little code at the start of each bank and a few vectors at its end, and a save that has just
// three small counters. Few of its reads show that a low address pin has dropped out.
pub fn sparse_image() -> Image {
  var image = random_image(Scheme { ..keyed, banks: 2, save: open_save })
  for edit bank in image.banks { bank[20..0x1ffa].fill(0xff) }
  if edit image.save is some(bytes) {
    bytes.fill(0)
    for (offset, counter) in [(0, 2), (1, 3), (7, 7)] { bytes[offset] = u8(counter) }
  }

  image
}
