// What was read from a region, and the fingerprints that compare regions cheaply.
import ./bus { Offset, PageBytes }

pub data Sample { offset: Offset, byte: u8 }
pub type Content = silent | sampled(List<Sample>) | whole(PageBytes)

// Whether a region that holds these bytes could have given this content.
pub spec fn is_part_of(content: Content, page: PageBytes) -> Bool {
  match content {
    :silent => false
    :sampled(samples) => every sample in samples { page[sample.offset] == sample.byte }
    :whole(bytes) => bytes == page
  }
}

// Whether the two can't have come from the same page.
pub fn conflict(a: Content, b: Content) -> Bool {
  match (a, b) {
    (:silent, :silent) => false
    (:silent, _) | (_, :silent) => true
    (:whole(these), :whole(those)) => these != those
    (:whole(bytes), :sampled(samples)) | (:sampled(samples), :whole(bytes)) =>
      samples.any(sample => bytes[sample.offset] != sample.byte)
    (:sampled(these), :sampled(those)) =>
      these.any(x => those.any(y => x.offset == y.offset and x.byte != y.byte))
  }
}

pub proof fn parts_of_a_page_agree(a: Content, b: Content, page: PageBytes) {
  claim if is_part_of(a, page) and is_part_of(b, page) { not conflict(a, b) }
}

// A fingerprint is the bytes at a few offsets. Different ones settle that two pages differ, but
// equal ones only suggest a mirror. Returns none unless all those bytes were read.
pub fn Content.fingerprint(self, offsets: [Offset]) -> List<u8>? {
  var bytes = List<u8>()
  for offset in offsets { bytes.push(try @byte_at(offset)) }
  bytes
}

fn Content.byte_at(self, offset: Offset) -> u8? {
  match self {
    :silent => none
    :sampled(samples) => samples.first_where(sample => sample.offset == offset)?.byte
    :whole(bytes) => bytes[offset]
  }
}

// If two pages differ but have the same fingerprint, adds an offset that tells them apart.
pub fn sharpen(edit offsets: List<Offset>, a: PageBytes, b: PageBytes) {
  if a == b or offsets.any(offset => a[offset] != b[offset]) { return }
  for offset in 0..bus.page_size {
    if a[offset] != b[offset] { return offsets.push(offset) }
  }
}
