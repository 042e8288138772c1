test "a write that strays onto the save is reported, with the byte that it hit" {
  hit = Hit { address: 0x6001, original: 0x0c, is_put_back: true }
  expect stray_text(Strayed { hits: [hit] })
    == "a write strayed onto the save at 6001, whose byte 0C was put back, so clean the contacts"
  expect stray_text(Strayed { hits: [hit, Hit { ..hit, address: 0x7fff, is_put_back: false }] })
    == "a write strayed onto the save at 6001, whose byte 0C was put back, "
      + "and at 7FFF, whose byte 0C couldn't be put back, so clean the contacts"
}
