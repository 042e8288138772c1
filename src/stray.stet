// Looks after a save that's always open, which no gate protects from a write that goes astray.
//
// An open address pin counts as 1, so a write for 2000 lands at 6000 if A14 drops out. A register
// at 2000 can't be loaded without that risk. So the bytes that a probe could hit are read before
// and after it, and any that was hit is put back. That's a write to the save too, so it mustn't
// rest on one reading, which two dropouts in a row can send to another address.
import ./bus { Bus, PageBytes, Region, Write }
import ./evidence { Evidence, was_seen_at_reset }
import ./probe { Probe }
import ./reader

pub data Hit { address: u16, original: u8, is_put_back: Bool }

// If a probe has several writes to one region, one contact can move them all.
pub data Strayed { hits: List<Hit> }

// Whether open address pins could move a write from this region onto the save.
pub fn could_stray(from: Region, save: Region) -> Bool { (from.start & ~save.start) == 0 }

// Where the write lands if it does.
pub fn landing(write: Write, save: Region) -> u16 { write.address | save.start }

pub fn send_watched(sent: Probe, evidence: Evidence) {
  spec open_save = evidence.open_save()
  claim before Probe.send(other) { other == sent }
  claim Probe.send.calls.size <= 1
  claim if succeeds { Probe.send called and put_back never called }
  claim never uses Bus.write except [Probe.send, put_back]

  // Every byte that could be hit is read before the probe and after it.
  claim before Probe.send {
    if open_save is some(save) { are_landings_read(sent.writes, save) }
  }

  claim if succeeds and open_save is some(save) {
    after Probe.send returned _ { are_landings_read(sent.writes, save) }
  }

  // All that's ever put back is the byte that both the first look and a later read found there,
  // after it has mostly read as another.
  claim before put_back(address, original) {
    was_first_seen(evidence, address, original)
      and read_byte_gave(address, original)
      and any reader.read_byte(at) returned byte {
        at == address and byte != original and mostly_reads_as(address, byte) returned true
      }
  }

  save = evidence.open_save() else return sent.send()
  addresses = landings(sent.writes, save)
  originals = read_each(addresses)
  for i, address in addresses {
    invariant every j in 0..i { was_first_seen(evidence, addresses[j], originals[j]) }

    if originals[i] != first_seen(evidence, address) { fail reader.Unsteady { address } }
  }

  sent.send()
  var hits = List<Hit>()
  for i, now in read_each(addresses) {
    if now == originals[i] { continue }

    // Unless a write of ours explains the change, and it lasts, it's a read that was wrong.
    address = addresses[i]
    is_explained = sent.writes.any(write => landing(write, save) == address and write.value == now)
    if is_explained and mostly_reads_as(address, now) {
      original = originals[i]
      hits.push(Hit { address, original, is_put_back: put_back(address, original) })
    } else if hits.is_empty() {
      fail reader.Unsteady { address }
    }
  }

  if not hits.is_empty() { fail Strayed { hits } }
}

spec fn read_byte_gave(address: u16, byte: u8) -> Bool { reader.read_byte(address) returned byte }

spec fn was_first_seen(evidence: Evidence, address: u16, byte: u8) -> Bool {
  any bytes: PageBytes {
    was_seen_at_reset(evidence.sightings, bus.region_of(address), bytes)
      and bytes[address % bus.page_size] == byte
  }
}

spec fn are_landings_read(writes: [Write], save: Region) -> Bool {
  every write in writes {
    not could_stray(bus.region_of(write.address), save)
      or reader.read_byte(landing(write, save)) returned _
  }
}

// Writes to different regions often share an offset, and each address is listed once.
fn landings(writes: [Write], save: Region) -> List<u16> {
  claim every write in writes {
    if could_stray(bus.region_of(write.address), save) { result.has(landing(write, save)) }
  }

  var addresses = List<u16>()
  for write in writes {
    if could_stray(bus.region_of(write.address), save) {
      addresses.push_unique(landing(write, save))
    }
  }

  addresses
}

fn read_each(addresses: [u16]) -> List<u8> {
  claim if succeeds {
    result.size == addresses.size
      and every i, address in addresses { read_byte_gave(address, result[i]) }
  }

  var bytes = List<u8>()
  for address in addresses { bytes.push(reader.read_byte(address, bus.slowest)) }
  bytes
}

fn first_seen(evidence: Evidence, address: u16) -> u8 {
  claim was_first_seen(evidence, address, result)

  bytes =
    evidence.first_look(bus.region_of(address)) else panic("the first look reads an open save")
  bytes[address % bus.page_size]
}

// The dump is about to stop either way, so it can afford this many.
const rereads = 256

// A majority will do, so that a second dirty contact doesn't keep a byte from being put back.
fn mostly_reads_as(address: u16, byte: u8) -> Bool {
  var matches = 0
  for _ in 0..rereads {
    if reader.read(address, bus.slowest) == :byte(byte) { matches += 1 }
  }

  matches > rereads / 2
}

// The pin that dropped out is high in this address, so it can't disturb this write too.
fn put_back(address: u16, original: u8) -> Bool {
  claim before Bus.write(at, value) { at == address and value == original }

  Bus.write(address, original)
  reader.read(address, bus.slowest) == :byte(original)
}
