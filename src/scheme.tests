import ./boards { by_data, mirrored }

fn board(register: Register, save: Save? = none) -> Scheme {
  Scheme { banks: 8, fixed_bank: :last, register, save }
}

fn shown(scheme: Scheme, writes: [(u16, u8)], region: Region) -> Page? {
  var latches = Latches {}
  for (address, value) in writes { latches = scheme.after(latches, Write { address, value }) }
  scheme.page_at(latches, region)
}

test "a write to the register switches the window, and not the fixed bank" {
  expect shown(board(mirrored), [], :x8000) == :bank(0)
  expect shown(board(mirrored), [(0x3fff, 5)], :x8000) == :bank(5)
  expect shown(board(mirrored), [(0x3fff, 5)], :xe000) == :bank(7)
  expect shown(board(mirrored), [(0x1fff, 5), (0x4000, 5)], :x8000) == :bank(0)
  expect shown(board(mirrored), [], :x2000) is none
}

test "a register on the address pins ignores the data" {
  scheme = board(Register { ..mirrored, at: :upper_half, source: :address_pins })
  expect shown(scheme, [(each(0x8003, 0xff03), 5)], :x8000) == :bank(3)
}

test "a bank past the end is a mirror, or silent" {
  expect shown(board(mirrored), [(0x2000, 11)], :x8000) == :bank(3)
  expect shown(board(by_data), [(0x2000, 8)], :x8000) is none
}

test "the key opens a keyed save, and another value closes it" {
  scheme = board(mirrored, Save { at: :x6000, gate: :key })
  expect shown(scheme, [], :x6000) is none
  expect shown(scheme, [(0x0000, 0x0a), (0x2000, 1)], :x6000) == :save
  expect shown(scheme, [(0x0000, 0x0a), (0x1000, 1)], :x6000) is none
}

test "the register's top bit can put the save in place of the window" {
  scheme = board(mirrored, Save { at: :x8000, gate: :register_bit })
  expect shown(scheme, [(0x2000, 0x82)], :x8000) == :save
  expect shown(scheme, [(0x2000, 0x42)], :x8000) == :bank(2)
}

test "the catalog has every scheme once" (scheme: Scheme) {
  expect catalog.count(listed => listed == scheme) == 1
}

// 18 wirings of a register, 9 sizes and endings, 2 fixed banks and 11 saves, and then 2 boards with
// no register and 7 saves.
expect catalog.size == 18 * 9 * 2 * 11 + 2 * 7
expect Set.of(catalog).size == catalog.size
