import ./boards
import ./evidence { Sighting }
import ./glitches { Dropout, Glitchy }
import ./image { Image }
import ./scheme { Save, Scheme }
import ./sim/cartridge { Cartridge, Condition, Dirt }

fn with_open_save(at: Region) -> Image {
  boards.padded_image(Scheme { ..boards.keyed, save: Save { at, gate: :always_open } }, [])
}

// What a dump knows of the save by its first write.
fn first_look_at(image: Image, save: Region) -> Evidence {
  var known = Evidence()
  known.record(Sighting { probe: Probe {}, region: save, content: :whole(copy image.bytes(:save)) })
  known
}

// Writes to every region but the save's, each at an offset of its own.
fn writes_around(save: Region) -> Probe {
  others = Region.all.filter(region => region != save)
  Probe { writes: others.map(region => Write { address: region.address(Int(region)), value: 3 }) }
}

test "a write that lands on the save is undone and reported" {
  image = with_open_save(:x6000)
  var glitchy = Glitchy(image, Dropout { pin: :address(14), on: :write(1) })
  with Bus = edit glitchy {
    expect send_watched(writes_around(:x6000), first_look_at(image, :x6000)) fails Strayed {
      hits: [Hit { address: 0x6001, original: 0xff, is_put_back: true }],
    }
  }

  expect glitchy.inner.image == image
}

test "several writes that one contact moves onto the save are all undone and reported" {
  image = with_open_save(:x6000)
  addresses: List<u16> = [0x2000, 0x3fff, 0x2000, 0x2001]
  sent = Probe { writes: addresses.map(address => Write { address, value: 3 }) }
  landed: List<u16> = [0x6000, 0x7fff, 0x6001]
  hits = landed.map(address => Hit { address, original: 0xff, is_put_back: true })
  var cartridge = Cartridge(image, Condition { dirt: [Dirt { pin: :address(14), percent: 100.0 }] })
  with Bus = edit cartridge {
    expect send_watched(sent, first_look_at(image, :x6000)) fails Strayed { hits }
  }

  expect cartridge.image == image
}

test "the save survives any one contact, however often it's open" {
  save = each(Region.x2000, :x4000, :x6000)
  image = with_open_save(save)
  dirt = Dirt { pin: bus.pins[each(0..24)], percent: each(10.0, 50.0, 100.0) }
  var cartridge = Cartridge(image, Condition { dirt: [dirt] })
  known = first_look_at(image, save)
  for _ in 0..50 {
    with Bus = edit cartridge { send_watched(writes_around(save), known) } catch _ {}
    expect cartridge.image == image
  }
}

// A misread looks like a stray write where it brings or hides the value that's written. So that
// value is either just at the bytes that are watched, or everywhere else.
test "the save survives a dropout of any contact, whenever it starts and though it lasts" {
  save = each(Region.x2000, :x4000, :x6000)
  (watched, rest) = each((u8(3), u8(0x55)), (0x55, 3))
  var image = with_open_save(save)
  image.save = List.filled_by(bus.page_size, offset => if offset < 3 { watched } else { rest })
  known = first_look_at(image, save)
  for pin in bus.pins {
    for from in 0..20 {
      for length in [1, 2, 3, 4, 8, 16, 64] {
        var glitchy = Glitchy(image, Dropout { pin, on: :run(from, length) })
        with Bus = edit glitchy { send_watched(writes_around(save), known) } catch _ {}
        expect glitchy.inner.image == image
      }
    }
  }
}

test "over clean contacts, only the probe's own writes are made" {
  save = each(Region.x2000, :x4000, :x6000)
  image = with_open_save(save)
  var cartridge = Cartridge(image, Condition { save_waits: 7 })
  with Bus = edit cartridge {
    send_watched(writes_around(save), first_look_at(image, save))
  }

  expect cartridge.meter.writes == 7
}
