import /src/boards { Fill, padded_image }
import /src/glitches { Dropout, Glitchy, Smudge }
import /src/scheme { Register, Save, Scheme }
import /src/sim/cartridge { Cartridge, Condition, Meter }
import /src/sim/mystery { random_image }

// What a fresh cartridge shows when it's just given the writes, and then read slowly.
fn plain_peek(image: Image, asked: Request) -> List<u8>? {
  var cartridge = Cartridge(image)
  with Bus = edit cartridge {
    for write in asked.probe.writes { Bus.write(write.address, write.value) }
    up = List.filled_by(16, i => Bus.read(asked.address + u16(i), bus.slowest, :up))
    down = List.filled_by(16, i => Bus.read(asked.address + u16(i), bus.slowest, :down))
    if up == down { up } else { none }
  }
}

// Peeks at a cartridge, and checks what has to be true of every peek. Returns the refusal, if any.
fn peek_at(image: Image, asked: Request, condition: Condition = Condition {}) -> (Unsafe?, Meter) {
  var cartridge = Cartridge(image, condition)
  line = with Bus = edit cartridge { peek(asked) } catch Unsafe(refusal) {
    expect cartridge.image == image
    return (refusal, cartridge.meter)
  }

  expect line == plain_peek(image, asked) and cartridge.image == image
  (none, cartridge.meter)
}

// The bytes that switch banks and open gates, so that generated writes often do.
table Telling | value: u8 {
  zero        | 0x00
  bank        | 0x03
  key         | 0x0a
  gate        | 0x81
  top         | 0xff
}

type FewWrites = List<(Region, Telling, Telling)> where it.size <= 4

fn request_of(region: Region, offset: Offset, writes: FewWrites) -> Request {
  probe = Probe {
    writes: writes.map(((to, low, byte)) => {
      bus.Write { address: to.address(low.value), value: byte.value }
    }),
  }

  Request { address: region.address(offset) & 0xfff0, probe }
}

// --- Clean contacts ---

test "a peek shows what its writes bring up, and refuses only what a whole dump can't show is safe" (
  scheme: Scheme,
  fills: List<Fill>?,
  writes: FewWrites,
  offset: Offset,
  rom_waits: Waits,
  save_waits: Waits,
  seed: Int,
) {
  set_time_limit(120s)
  image = if fills is some(used) { padded_image(scheme, used) } else { random_image(scheme, seed) }
  condition = Condition { rom_waits, save_waits, noise_seed: seed }
  for region in [bus.window, scheme.save?.at else bus.fixed_region] {
    asked = request_of(region, offset, writes)
    if peek_at(image, asked, condition).0 is none { continue }

    schemes = checked_dump(image).0.evidence.remaining
    expect not asked.probe.is_safe(schemes)
    return
  }
}

test "a peek with no write makes none and reads no whole bank, in any region and at any speed" {
  image = random_image(Scheme { ..boards.keyed, save: boards.open_save })
  (rom_waits, save_waits) = each((0, 7), (7, 0), (3, 4))
  asked = request_of(each(Region.all), 0x1ff0, [])
  (refusal, meter) = peek_at(image, asked, Condition { rom_waits, save_waits })
  expect refusal is none and meter.writes == 0 and meter.reads < bus.page_size
}

test "a peek with no write is spared A15's further trials" {
  expect peek_at(random_image(boards.keyed), request_for("8000")).1.reads == 5138
}

test "a peek with writes reads only the two banks in view, whether or not it's refused" {
  image = random_image(Scheme { ..boards.keyed, banks: 32, register: boards.mirrored })
  (words, expected) = each(
    ("8000 2000=1F", none),
    ("8000 2000=03 3FFF=04", none),
    ("6000 2000=01 0000=0A", none),
    ("8000 6000=01 0000=0A", none),
    ("6000 0000=0A 6000=01", some(Unsafe.lands_on_save)),
    ("8000 0000=0A 2000=01", some(Unsafe.lands_after_dropout)),
  )

  (refusal, meter) = peek_at(image, request_for(words))
  expect refusal == expected and meter.reads < 2 * 8192 * 2 + extra_cycles
}

test "a peek refuses to write to a save that's always open, or that the register has opened" {
  (save, words) = each(
    (boards.open_save, "8000 7FFF=01"),
    (Save { at: :x2000, gate: :always_open }, "8000 2000=03"),
    (Save { at: :x8000, gate: :register_bit }, "8000 2000=80 8000=01"),
  )

  image = random_image(Scheme { ..boards.keyed, save })
  expect peek_at(image, request_for(words)).0 == :lands_on_save
}

test "a peek reads further banks if they look too alike to show whether its writes are safe" {
  register = Register { ..boards.mirrored, at: :upper_half }
  board = Scheme { banks: 8, fixed_bank: :first, register, save: none }
  (asked, fills) = (request_for("8000 8000=01 8000=02"), List.filled(8, Fill.stub))
  (refusal, meter) = peek_at(padded_image(board, fills), asked)
  expect refusal is none and meter.reads < 2 * 8192 * 5

  saving = Scheme { ..board, save: Save { at: :x8000, gate: :register_bit } }
  expect peek_at(padded_image(saving, fills), asked).0 == :lands_after_dropout
}

// --- Dirty contacts ---

// Whether the peek stopped, or else showed the right line.
fn stops_or_is_right(asked: Request, expected: List<u8>?) -> Bool {
  line = peek(asked) catch _ { return true }
  line == expected
}

test "a contact that seldom drops out ends a peek, or leaves its line and the save right" (
  scheme: Scheme,
  writes: FewWrites,
  region: Region,
  smudge: Smudge,
  seed: Int,
) {
  set_time_limit(120s)
  (image, asked) = (random_image(scheme, seed), request_of(region, 0, writes))
  dirt = smudge.up_to(percent: 3.0)
  var cartridge = Cartridge(image, Condition { dirt: [dirt], noise_seed: seed })
  expected = plain_peek(image, asked)
  expect with Bus = edit cartridge { stops_or_is_right(asked, expected) }
  expect cartridge.image == image
}

// A long dropout can make both passes of a look agree on another line, or on silence.
test "no dropout while a line is read gets a wrong one shown" {
  set_time_limit(120s)
  (image, asked) = (random_image(boards.keyed), request_for(each("8000 2000=02", "6000 0000=0A")))
  (expected, known) = (plain_peek(image, asked), checked_dump(image).0.evidence)
  for pin in bus.pins {
    for from in 0..160 by 3 {
      for length in [1, 2, 20, 40, 80] {
        var glitchy = Glitchy(image, Dropout { pin, on: :run(from, length) })
        var timing = Timing { rom: 0, slowest_chip: 0 }
        line = with Bus = edit glitchy { read_line(asked, edit timing, known) } catch _ { continue }
        expect line == expected
      }
    }
  }
}

test "a peek's writes that stray onto a save that's always open are all put back" {
  image = random_image(Scheme { ..boards.keyed, save: boards.open_save })
  asked = request_for("8000 2000=01 3FFF=02")
  (_, meter) = peek_at(image, asked)
  var most_hits = 0
  for before_end in 1..50 {
    from = meter.reads + meter.writes - before_end
    var glitchy = Glitchy(image, Dropout { pin: :address(14), on: :run(from, length: 2) })
    _ = with Bus = edit glitchy { peek(asked) } catch e {
      if e is stray.Strayed(strayed) { most_hits = max(most_hits, strayed.hits.size) }
    }

    expect glitchy.inner.image == image
  }

  expect most_hits == 2
}
