fn marked_at(offset: Offset) -> PageBytes {
  List.filled_by(bus.page_size, at => if at == offset { u8(1) } else { 0 })
}

fn sample(offset: Offset, byte: u8) -> Content { :sampled([Sample { offset, byte }]) }

test "contents conflict only where both have a byte" {
  expect conflict(sample(5, 0), sample(5, 1))
  expect not conflict(sample(5, 0), sample(6, 1))
  expect conflict(sample(5, 0), :whole(marked_at(5)))
  expect not conflict(:whole(marked_at(5)), sample(5, 1))
  expect conflict(:whole(marked_at(8190)), :whole(marked_at(8191)))
  expect conflict(:silent, sample(5, 0)) and not conflict(:silent, :silent)
}

test "a fingerprint needs every one of its bytes" {
  expect sample(5, 9).fingerprint([5]) == [9]
  expect sample(5, 9).fingerprint([5, 6]) is none
}

test "a fingerprint grows only when it has missed a difference" {
  var offsets: List<Offset> = [0]
  sharpen(edit offsets, marked_at(7), marked_at(7))
  sharpen(edit offsets, marked_at(0), marked_at(7))
  expect offsets == [0]
  sharpen(edit offsets, marked_at(9), marked_at(7))
  expect offsets == [0, 7]
}
