// Boards that several tests use.
import ./scheme { Register, Save, Scheme }

pub const by_data = Register { at: :x2000, source: :data_pins, past_end: :silent }

pub const keyed = Scheme {
  banks: 4,
  fixed_bank: :last,
  register: by_data,
  save: Save { at: :x6000, gate: :key },
}

pub const plain = Scheme { banks: 2, fixed_bank: :last, register: none, save: none }
