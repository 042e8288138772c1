// Looks after a save that's always open, which no gate protects from a write that goes astray.
//
// An open address pin counts as 1, so a write for 2000 lands at 6000 if A14 drops out. A register
// at 2000 can't be loaded without that risk. So the bytes that a probe could hit are read before
// and after it, and one that was hit is put back.
import ./bus { Bus, Region, Write }
import ./probe { Probe }
import ./reader

pub data Strayed { address: u16, original: u8, is_put_back: Bool }

// Whether open address pins could move a write from this region onto the save.
pub fn could_stray(from: Region, save: Region) -> Bool { (from.start & ~save.start) == 0 }

// Where the write lands if it does.
pub fn landing(write: Write, save: Region) -> u16 { write.address | save.start }

// `open_save` is where the save is, if the board has one that's always open.
pub fn send_watched(sent: Probe, open_save: Region?) {
  claim before Probe.send(other) { other == sent }
  claim Probe.send.calls.size <= 1
  claim if succeeds { Probe.send called and put_back never called }
  claim never uses Bus.write except [Probe.send, put_back]

  // Every byte that could be hit is read before the probe and after it.
  claim before Probe.send {
    if open_save is some(save) { are_landings_read(sent.writes, save) }
  }

  claim if succeeds and open_save is some(save) {
    after Probe.send returned _ { are_landings_read(sent.writes, save) }
  }

  // All that's ever put back is the byte that was read there, after it has read as another.
  claim before put_back(address, original) {
    was_read(address, original)
      and any reader.read_byte(at) returned byte { at == address and byte != original }
  }

  save = open_save else return sent.send()
  addresses = landings(sent.writes, save)
  originals = read_each(addresses)
  sent.send()
  for i, now in read_each(addresses) {
    if now == originals[i] { continue }

    // If no write of ours explains the change, it's a read that was wrong.
    address = addresses[i]
    if not sent.writes.any(write => landing(write, save) == address and write.value == now) {
      fail reader.Unsteady { address }
    }

    fail Strayed { address, original: originals[i], is_put_back: put_back(address, originals[i]) }
  }
}

spec fn was_read(address: u16, byte: u8) -> Bool { reader.read_byte(address) returned byte }

spec fn are_landings_read(writes: [Write], save: Region) -> Bool {
  every write in writes {
    not could_stray(bus.region_of(write.address), save)
      or reader.read_byte(landing(write, save)) returned _
  }
}

// Writes to different regions often share an offset, and each address is listed once.
fn landings(writes: [Write], save: Region) -> List<u16> {
  claim every write in writes {
    if could_stray(bus.region_of(write.address), save) { result.has(landing(write, save)) }
  }

  var addresses = List<u16>()
  for write in writes {
    if could_stray(bus.region_of(write.address), save) {
      addresses.push_unique(landing(write, save))
    }
  }

  addresses
}

fn read_each(addresses: [u16]) -> List<u8> {
  claim if succeeds {
    result.size == addresses.size and every i, address in addresses { was_read(address, result[i]) }
  }

  var bytes = List<u8>()
  for address in addresses { bytes.push(reader.read_byte(address, bus.slowest)) }
  bytes
}

// The pin that dropped out is high in this address, so it can't disturb this write too.
fn put_back(address: u16, original: u8) -> Bool {
  claim before Bus.write(at, value) { at == address and value == original }

  Bus.write(address, original)
  reader.read(address, bus.slowest) == :byte(original)
}
