import ./boards
import ./scheme { Save }

fn on_data(region: Region, byte: u8) -> Setting { Setting { region, sources: [:data_pins], byte } }

fn total(probe: Probe) -> Int {
  probe.writes.sum(write => Int(write.value) + write.address % 256)
}

test "settings for one region share a write, and the key comes last" {
  settings = [
    on_data(:x0000, 0x0a),
    on_data(:x6000, 1),
    Setting { region: :x6000, sources: [:address_pins], byte: 2 },
  ]
  expect best_probe(settings, [boards.keyed], total)?.writes
    == [Write { address: 0x6002, value: 1 }, Write { address: 0x0000, value: 0x0a }]
}

test "the best setting is passed over if just one scheme makes it harmful" {
  schemes = [boards.keyed, Scheme { ..boards.plain, save: Save { at: :x4000, gate: :always_open } }]
  expect best_probe([on_data(:x4000, 99)], schemes, total) is none
  expect best_probe([on_data(:x4000, 99), on_data(:x2000, 1)], schemes, total)?.writes
    == [Write { address: 0x2000, value: 1 }]
}
