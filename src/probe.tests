import ./boards
import ./scheme { Register, Save }
import ./sim/cartridge { Cartridge }
import ./sim/mystery { random_image }

fn probe_of(writes: [(u16, u8)]) -> Probe {
  Probe { writes: writes.map(((address, value)) => Write { address, value }) }
}

test "a write is harmful once an earlier one has opened the save" {
  expect probe_of([(0x6000, 1), (0x0000, 0x0a)]).is_harmless([boards.keyed])
  expect not probe_of([(0x0000, 0x0a), (0x6000, 1)]).is_harmless([boards.keyed])
}

test "one scheme's register is another's save" {
  switched = Scheme {
    ..boards.keyed,
    register: Register { ..boards.by_data, at: :x6000 },
    save: none,
  }

  expect probe_of([(0x6000, 1)]).is_harmless([switched])
  expect not probe_of([(0x6000, 1)]).is_harmless([switched, boards.ungated])
}

// The bytes that open and close gates, so that generated writes often do.
table Byte | value: u8 {
  bank     | 0x01
  key      | 0x0a
  gate     | 0x80
}

test "a probe is called harmless just when the cartridge's save survives it" (
  scheme: Scheme,
  steps: List<(Region, Byte, Byte)>,
) {
  probe = probe_of(steps.map(((region, low, byte)) => (region.address(low.value), byte.value)))
  var image = random_image(scheme)
  if edit image.save is some(save) { save.fill(0x55) }
  var cartridge = Cartridge(image)
  with Bus = edit cartridge { probe.send() }
  expect probe.is_harmless([scheme]) == (cartridge.image == image)
}

test "a dropout can open a gate, or move a write onto a save that's been opened" {
  gated = Scheme { ..boards.keyed, save: Save { at: :x6000, gate: :register_bit } }
  opened_by_d7 = probe_of([(0x2000, 1), (0x6000, 1)])
  moved_by_a13 = probe_of([(0x2000, 0x80), (0x4000, 1)])
  for probe in [opened_by_d7, moved_by_a13] {
    expect probe.is_harmless([gated]) and not probe.tolerates_dropouts([gated])
    expect probe.tolerates_dropouts([boards.plain, boards.keyed])
  }

  expect probe_of([(0x6000, 1), (0x2000, 0x80), (0xa000, 1)]).tolerates_dropouts([gated])
}
