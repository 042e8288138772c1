test "any address and writes are read back in order, in either case" (
  address: u16,
  writes: List<Write>,
  is_upper: Bool,
) {
  start = address & 0xfff0
  var words: List<Text> = [start.hex(4)]
  for write in writes { words.push("{write.address.hex(4)}={write.value.hex(2)}") }
  if is_upper { words = words.map(word => word.upper_ascii()) }
  if writes.size > 256 {
    expect parse(words[0], words[1..]) fails Malformed.too_many_writes
  } else {
    expect parse(words[0], words[1..]) == Request { address: start, probe: Probe { writes } }
  }
}

test "too many writes are refused only once every argument has been checked" {
  writes = List.filled(257, Text("2000=03"))
  expect parse("8000", writes) fails Malformed.too_many_writes
  expect parse("8008", writes) fails Malformed.address("8008")
  expect parse("8000", writes + ["wrong"]) fails Malformed.write("wrong")
}

test "a wrong address is refused, ahead of a wrong write" {
  text = each("8008", "800", "08000", "", "G000", "+800", "-800", "0x80", " 800", "8_00", "é00")
  expect parse(text, ["wrong"]) fails Malformed.address(text)
}

test "the first wrong write is refused" {
  text = each(
    "2000=100",
    "2000=003",
    "2000=3",
    "200=03",
    "200=003",
    "12000=03",
    "2000",
    "2000=",
    "=03",
    "",
    "2000=0G",
    "2000=+3",
    "2000==3",
    "2000:03",
    "2000=03=04",
  )

  expect parse("8000", ["2000=03", text, "wrong"]) fails Malformed.write(text)
}

test "a line is 16 bytes in a row, up to the last address" {
  request = parse(each("0000", "7FF0", "8000", "FFF0"), [])
  expect request.offsets().map(offset => request.region().address(offset))
    == List.filled_by(16, i => request.address + u16(i))
}
