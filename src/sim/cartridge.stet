// The simulated cartridge. The prober only ever sees it through the Bus port.
import random
import /src/bus { Bus, Offset, Pin, Pull, Region, Waits, Write }
import /src/image { Image }
import /src/probe
import /src/restoration { Restoration }
import /src/scheme { Latches }
import /src/stray
import /src/writer

// A dirty contact is open on this percentage of bus cycles, so one at 100 is dead.
pub data Dirt { pin: Pin, percent: F64 } where 0.0 <= percent <= 100.0, "percent must be 0 to 100"

pub data Condition {
  rom_waits: Waits = 0,  // The fewest waits at which the chip is never late.
  save_waits: Waits = 0,
  dirt: List<Dirt> = [],
  noise_seed: Int = 0,
}

// With one wait too few, a chip is late on this share of reads. With fewer, it always is.
const marginal_miss_rate = 0.1

// A cycle takes one tick, and one more for each wait. Writes and resets are always the slowest.
pub data Meter { reads: Int = 0, writes: Int = 0, resets: Int = 0, ticks: Int = 0 }

pub type Cartridge {
  pub readonly image: Image,
  pub readonly condition: Condition,
  pub readonly latches: Latches = Latches {},
  pub readonly meter: Meter = Meter {},
  noise: random.Rng,
}

pub fn Cartridge.new(take image: Image, take condition: Condition = Condition {}) -> Cartridge {
  Cartridge { image, noise: random.new(condition.noise_seed), condition }
}

// The contacts that are open during one cycle. The board takes an open pin for a 1.
data OpenPins { address: u16 = 0, data: u8 = 0 }

pub spec fn is_only_dirty_pin(pin: Pin, dirt: [Dirt]) -> Bool {
  every spot in dirt { spot.pin == pin }
}

spec fn just(pin: Pin) -> OpenPins {
  match pin {
    :address(bit) => OpenPins { address: u16(1) << bit }
    :data(bit) => OpenPins { data: u8(1) << bit }
  }
}

fn open_pins(dirt: [Dirt], edit noise: random.Rng) -> OpenPins {
  claim if dirt.is_empty() { result == OpenPins {} }
  claim every pin: Pin {
    if is_only_dirty_pin(pin, dirt) { result == OpenPins {} or result == just(pin) }
  }

  var open = OpenPins {}
  for spot in dirt {
    invariant every pin: Pin {
      if is_only_dirty_pin(pin, dirt) { open == OpenPins {} or open == just(pin) }
    }

    if not noise.chance(spot.percent / 100.0) { continue }
    match spot.pin {
      :address(bit) => open.address |= u16(1) << bit
      :data(bit) => open.data |= u8(1) << bit
    }
  }

  open
}

fn late_bits(needed: Waits, waits: Waits, edit noise: random.Rng) -> u8 {
  if waits >= needed { return 0 }
  if waits < needed - 1 { return 0xff }
  if noise.chance(marginal_miss_rate) { u8.wrap(noise.next()) } else { 0 }
}

// The board did just what its scheme says of this write.
spec fn obeyed(before: Cartridge, after: Cartridge, seen: Write) -> Bool {
  scheme = before.image.scheme
  after.latches == scheme.after(before.latches, seen)
    and (after.image == before.image
      or scheme.exposes_save(before.latches, bus.region_of(seen.address)))
}

pub Cartridge is Bus {
  fn read(edit self, address: u16, waits: Waits, pull: Pull) -> u8 {
    claim @image == old @image and @latches == old @latches

    @meter.reads += 1
    @meter.ticks += 1 + waits
    open = open_pins(@condition.dirt, edit @noise)
    seen = address | open.address
    page = @image.scheme.page_at(@latches, bus.region_of(seen))
      else return pull.applied_to(0, undriven: 0xff)

    needed = if page is :save { @condition.save_waits } else { @condition.rom_waits }
    late = late_bits(needed, waits, edit @noise)
    pull.applied_to(@image.bytes(page)[seen % bus.page_size], undriven: late | open.data)
  }

  fn write(edit self, address: u16, value: u8) {
    spec sent = Write { address, value }
    claim if @condition.dirt.is_empty() { obeyed(old self, self, sent) }
    claim every pin: Pin {
      if is_only_dirty_pin(pin, @condition.dirt) {
        obeyed(old self, self, sent) or obeyed(old self, self, sent.with_open(pin))
      }
    }

    @meter.writes += 1
    @meter.ticks += 1 + bus.slowest
    open = open_pins(@condition.dirt, edit @noise)
    seen = Write { address: address | open.address, value: value | open.data }
    if @image.scheme.exposes_save(@latches, bus.region_of(seen.address)) {
      edit save = @image.save else panic("only a scheme with a save exposes one")
      save[seen.address % bus.page_size] = seen.value
    }

    @latches = @image.scheme.after(@latches, seen)
  }

  fn reset(edit self) {
    claim @image == old @image and @latches == Latches {}

    @meter.resets += 1
    @meter.ticks += 1 + bus.slowest
    @latches = Latches {}
  }
}

// Ties the prober's idea of a harmless probe to the bytes in the cartridge, by playing the cycles
// that `Probe.send` makes. It's here only for its claim.
pub fn harmless_probe_changes_nothing(edit cartridge: Cartridge, writes: [Write]) {
  proved require cartridge.condition.dirt.is_empty()
  proved require probe.spares_save(cartridge.image.scheme, writes)
  claim cartridge.image == old cartridge.image

  cartridge.reset()
  for i, write in writes {
    invariant cartridge.latches == probe.latches_after(cartridge.image.scheme, writes[..i])

    cartridge.write(write.address, write.value)
  }
}

// The same for a save behind a gate, over one contact that drops out as often as it likes.
pub fn dropouts_never_reach_a_gated_save(edit cartridge: Cartridge, writes: [Write], pin: Pin) {
  proved require is_only_dirty_pin(pin, cartridge.condition.dirt)
  proved require cartridge.image.scheme.save?.gate != :always_open
  proved require probe.spares_gated_save(cartridge.image.scheme, writes, pin)
  claim cartridge.image == old cartridge.image

  spec scheme = cartridge.image.scheme
  cartridge.reset()
  for i, write in writes {
    invariant if scheme.save is some(save) and scheme.exposes_save(cartridge.latches, save.at) {
      any earlier in writes[..i] { probe.could_open(scheme, earlier, pin) }
    }

    cartridge.write(write.address, write.value)
  }
}

// And for one that's always open: only the bytes that `stray.send_watched` watches can change.
pub fn dropouts_hit_only_watched_bytes(
  edit cartridge: Cartridge,
  write: Write,
  pin: Pin,
  save: Region,
) {
  proved require is_only_dirty_pin(pin, cartridge.condition.dirt)
  proved require cartridge.image.scheme.save?.at == save and bus.region_of(write.address) != save
  claim cartridge.image.banks == (old cartridge.image).banks
  claim (old cartridge.image).save is some(before)
    and cartridge.image.save is some(after)
    and every offset: Offset {
      after[offset] == before[offset]
        or (stray.could_stray(bus.region_of(write.address), save)
          and stray.landing(write, save) == save.address(offset))
    }

  cartridge.write(write.address, write.value)
}

// And for one of a restore's batches: each byte that it's meant for becomes the file's, and no
// other byte changes.
pub fn batch_lands_on_its_bytes(edit cartridge: Cartridge, writes: [Write], plan: Restoration) {
  proved require cartridge.condition.dirt.is_empty() and plan.schemes.has(cartridge.image.scheme)
  proved require writer.is_batch(writes, plan)
  claim has_taken(old cartridge.image, cartridge.image, writes, plan)

  cartridge.reset()
  for i, write in writes {
    invariant cartridge.latches == probe.latches_after(cartridge.image.scheme, writes[..i])

    cartridge.write(write.address, write.value)
  }
}

spec fn has_taken(before: Image, after: Image, writes: [Write], plan: Restoration) -> Bool {
  after.scheme == before.scheme
    and after.banks == before.banks
    and before.save is some(earlier)
    and after.save is some(save)
    and every offset: Offset {
      is_meant = any i in plan.opener.writes.size..writes.size {
        writes[i].address == plan.region.address(offset)
      }

      save[offset] == if is_meant { plan.wanted[offset] } else { earlier[offset] }
    }
}
