// Words what a command prints when it succeeds.
import unicode
import ./bus { Pin }
import ./description { Contents, Description }
import ./prober { Coverage }
import ./scheme { Gate, Scheme, Source }
import ./sim/cartridge { Meter }

// It ends with a line break, which sets it off from the lines that follow.
pub fn report(board: Description, coverage: Coverage) -> Text {
  var facts: List<List<Text>> = [
    ["Contacts", contacts_text(board.unchecked_pins)],
    ["Speed", "{board.read_waits.with_noun("wait", "waits")} per read"],
    ["ROM", contents_text(board.rom)],
    ["Save", save_text(board)],
  ]

  for i, group in board.identical_banks() {
    facts.push([
      if i == 0 { "Identical banks" } else { "" },
      group.map(bank => "{bank}").join(" = "),
    ])
  }

  heading = if board.candidates.size == 1 {
    "One scheme fits."
  } else {
    "{board.candidates.size} schemes fit. The files follow the first, which is the simplest."
  }

  var text = "{unicode.format_table(facts, [])}\n{heading}\n"
  text += scheme_table(board.candidates.map(candidate => candidate.scheme))
  if not board.is_complete {
    unsure = board.candidates.count(candidate => not candidate.unread_pages.is_empty())
    text += "\nThe dump may be incomplete: some memory wasn't read under {unsure} of these.\n"
    text += "{reason_unread(all_passed: board.unchecked_pins.is_empty(), coverage: coverage)}\n"
  }

  text
}

table reason_unread(all_passed: Bool, coverage: Coverage) -> Str {
  false | _                => "Nothing was written, since a contact is unchecked. If it's dead, part of every page is missing."
  true  | :every_scheme    => "Reaching it would take a write that lands on the saved game."
  true  | :simplest_scheme => "Leave out --quick to read all that can safely be reached."
}

fn contacts_text(unchecked: [Pin]) -> Text {
  if unchecked.is_empty() {
    "all passed"
  } else {
    "{pins_text(unchecked)} unchecked, the rest passed"
  }
}

// Opening a gate takes a write, and none is made while a contact is unchecked.
fn save_text(board: Description) -> Text {
  if board.save is some(save) { return contents_text(save) }
  if board.unchecked_pins.is_empty() { return "none found" }
  "none in view, and a gated one wasn't looked for"
}

fn contents_text(contents: Contents) -> Text {
  "{contents.bytes / 1024} KiB, CRC-32 {contents.crc32}"
}

const columns: List<Text> = ["banks", "fixed", "register", "loaded from", "past the end", "save"]

// Hundreds of schemes can fit, so a row stands for every combination of the choices in its cells.
fn scheme_table(schemes: [Scheme]) -> Text {
  var rows = schemes.map(cells)
  for column in 0..columns.size { rows = merged(rows, column) }
  unicode.format_table([columns] + rows, [])
}

// Joins the rows that differ only in this column.
fn merged(rows: [List<Text>], column: Size) -> List<List<Text>> {
  var joined = Map<List<Text>, List<Text>>()
  for row in rows {
    others = row[..column] + row[column + 1..]
    if edit joined.get(others) is some(found) {
      found[column] += ", {row[column]}"
    } else {
      joined[others] = row
    }
  }

  joined.values()
}

fn cells(scheme: Scheme) -> List<Text> {
  var row: List<Text> = ["{scheme.banks}", scheme.fixed_bank.name]
  row.append(match scheme.register {
    some(register) => [
      range_text(register.at.first, register.at.last),
      source_text(register.source),
      register.past_end.name,
    ]
    none => ["none", "-", "-"]
  })

  row.push(match scheme.save {
    some(save) => "{range_text(save.at.start, save.at.address(0x1fff))} ({gate_text(save.gate)})"
    none => "none"
  })

  row
}

pub fn restored_text(changed: Size) -> Text {
  if changed == 0 { return "The save already matched, so it wasn't written." }
  "Restored the save, changing {changed.with_noun("byte", "bytes")}."
}

pub fn cost_text(meter: Meter) -> Text {
  cycles = meter.reads + meter.writes + meter.resets
  writes = meter.writes.with_noun("write", "writes")
  "{cycles.with_commas()} bus cycles, including {writes}, took {meter.ticks.with_commas()} ticks."
}

pub fn line_text(address: u16, line: List<u8>?) -> Text {
  shown = if line is some(bytes) { bytes.map(byte_text).join(" ") } else { "no answer" }
  "{address_text(address)}  {shown}"
}

pub fn byte_text(byte: u8) -> Text { byte.hex(2).upper_ascii() }
pub fn pins_text(pins: [Pin]) -> Text { pins.map(pin => "{pin}").join(", ") }
pub fn address_text(address: u16) -> Text { address.hex(4).upper_ascii() }
fn range_text(first: u16, last: u16) -> Text { "{address_text(first)}-{address_text(last)}" }

table source_text(source: Source) -> Str {
  :data_pins    => "data pins"
  :address_pins => "address pins"
}

table gate_text(gate: Gate) -> Str {
  :always_open  => "always open"
  :key          => "key"
  :register_bit => "register bit 7"
}

test "rows are joined only where every combination fits" {
  rows: List<List<Text>> = [["1", "a"], ["2", "a"], ["1", "b"], ["2", "b"], ["1", "c"]]
  expect merged(merged(rows, 0), 1) == [["1, 2", "a, b"], ["1", "c"]]
}

expect cells(scheme.catalog[0]) == ["1", "first", "none", "-", "-", "none"]
