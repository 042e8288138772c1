// The ways that a board can be wired, and what each one does with a read or a write.
import json { Json }
import ./bus { Region, Write }

pub const max_banks = 32

// The low five bits of the bank register choose a bank, and its top bit may open the save.
const bank_bits: u8 = 0x1f
pub const gate_bit: u8 = 0x80

// Writing this value to this region opens a keyed save, and any other value there closes it.
pub const key: u8 = 0x0a
pub const key_region = Region.x0000

pub type BankCount = Int where it is 1 | 2 | 4 | 8 | 16 | 32, "must be 1, 2, 4, 8, 16 or 32"
pub type Bank = Int where 0 <= it < max_banks

// The addresses at which a write loads the bank register.
pub table Span | first: u16 | last: u16 {
  x0000        | 0x0000     | 0x1fff
  x2000        | 0x2000     | 0x3fff
  x4000        | 0x4000     | 0x5fff
  x6000        | 0x6000     | 0x7fff
  x8000        | 0x8000     | 0x9fff
  xa000        | 0xa000     | 0xbfff
  xc000        | 0xc000     | 0xdfff
  xe000        | 0xe000     | 0xffff
  upper_half   | 0x8000     | 0xffff
}

pub Span is Json {
  x0000 as "0000-1FFF"
  x2000 as "2000-3FFF"
  x4000 as "4000-5FFF"
  x6000 as "6000-7FFF"
  x8000 as "8000-9FFF"
  xa000 as "A000-BFFF"
  xc000 as "C000-DFFF"
  xe000 as "E000-FFFF"
  upper_half as "8000-FFFF"
}

pub fn Span.has(self, address: u16) -> Bool { @first <= address <= @last }

// The register is loaded from the data pins, or from the low eight address pins.
pub type Source = data_pins | address_pins

// A bank number that's past the end of the ROM wraps around, or selects no chip.
pub type PastEnd = mirrored | silent

pub data Register { at: Span, source: Source, past_end: PastEnd }

// What has to happen before the save answers reads and takes writes.
pub type Gate = always_open | key | register_bit

pub data Save { at: Region, gate: Gate }
  where is_save_site(at, gate),
    "a save is at 2000-3FFF, 4000-5FFF or 6000-7FFF, or at 8000-9FFF with the gate register_bit"

pub const save_regions: [Region; 4] = [bus.window, :x2000, :x4000, :x6000]

fn is_save_site(at: Region, gate: Gate) -> Bool {
  save_regions.has(at) and (at != bus.window or gate == :register_bit)
}

pub type FixedBank = first | last

pub data Scheme { banks: BankCount, fixed_bank: FixedBank, register: Register?, save: Save? }
  where register is not none or banks == (if fixed_bank == :first { 1 } else { 2 }),
    "with no register, a board has 1 bank with the first fixed, or 2 with the last fixed",
    register is none or banks > 1, "a register needs at least 2 banks",
    register?.past_end != :silent or banks < max_banks,
    "no bank is past the end of 32, so past_end must be mirrored",
    save?.gate != :register_bit or register is not none, "that gate needs a register"

pub Scheme is Json

// All that a board remembers, apart from its save. A reset restores these defaults.
pub data Latches { register: u8 = 0, is_unlocked: Bool = false }

// A piece of memory that can fill a region.
pub type Page = bank(Bank) | save

pub fn Scheme.after(self, latches: Latches, write: Write) -> Latches {
  var next = latches
  if @register is some(register) and register.at.has(write.address) {
    next.register = match register.source {
      :data_pins => write.value
      :address_pins => u8.wrap(write.address)
    }
  }

  if bus.region_of(write.address) == key_region { next.is_unlocked = write.value == key }
  next
}

// While this is true, a write to the region changes the saved game, even if it also loads the
// register.
pub fn Scheme.exposes_save(self, latches: Latches, region: Region) -> Bool {
  save = @save else return false
  save.at == region and match save.gate {
    :always_open => true
    :key => latches.is_unlocked
    :register_bit => (latches.register & gate_bit) != 0
  }
}

// Returns the page that answers reads in a region, or none if the board is silent there.
pub fn Scheme.page_at(self, latches: Latches, region: Region) -> Page? {
  claim if result is some(:bank(bank)) { bank < @banks }
  claim (result == :save) == @exposes_save(latches, region)

  if @exposes_save(latches, region) { return :save }
  if region == bus.fixed_region {
    return :bank(if @fixed_bank == :first { 0 } else { @banks - 1 })
  }

  if region != bus.window { return none }

  selected = Int(latches.register & bank_bits)
  if selected >= @banks and @register?.past_end == :silent { return none }
  :bank(selected % @banks)
}

// The ROM's banks in order, and then the save if there is one.
pub fn Scheme.pages(self) -> List<Page> {
  var pages = List.filled_by(@banks, bank => Page.bank(bank))
  if @save is not none { pages.push(:save) }
  pages
}

// Every scheme, simplest first: by the size of its ROM, and then by how few parts it has.
pub const catalog: List<Scheme> = all_schemes()

fn all_schemes() -> List<Scheme> {
  var schemes = List<Scheme>()
  for save in all_saves() {
    if save?.gate != :register_bit {
      schemes.push(Scheme { banks: 1, fixed_bank: :first, register: none, save })
      schemes.push(Scheme { banks: 2, fixed_bank: :last, register: none, save })
    }

    for register in all_registers() {
      for banks in [2, 4, 8, 16, 32] {
        if banks == max_banks and register.past_end == :silent { continue }
        for fixed_bank in FixedBank.all {
          schemes.push(Scheme { banks, fixed_bank, register, save })
        }
      }
    }
  }

  schemes.sorted_by(scheme => (scheme.banks, scheme.register is not none, scheme.save is not none))
}

fn all_saves() -> List<Save?> {
  var saves: List<Save?> = [none]
  for at in Region.all {
    for gate in Gate.all {
      if is_save_site(at, gate) { saves.push(Save { at, gate }) }
    }
  }

  saves
}

fn all_registers() -> List<Register> {
  var registers = List<Register>()
  for at in Span.all {
    for source in Source.all {
      for past_end in PastEnd.all { registers.push(Register { at, source, past_end }) }
    }
  }

  registers
}
