// Everything that's been seen of the cartridge, and the schemes that could still explain it.
import ./bus { Offset, PageBytes, Region }
import ./content { Content }
import ./image { Image }
import ./probe { Probe }
import ./reader
import ./scheme { Latches, Page, Scheme, catalog }

// What a region showed after a probe.
pub data Sighting { probe: Probe, region: Region, content: Content }

pub fn Sighting.page(self, scheme: Scheme) -> Page? { @probe.page_at(scheme, @region) }

// Nothing is assumed about what the chips hold. So a scheme is wrong only if it expects silence in
// the wrong places, or says that two different things were the same page.
pub spec fn fits(scheme: Scheme, sightings: [Sighting]) -> Bool {
  every a in sightings {
    (a.page(scheme) is none) == (a.content is :silent) and every b in sightings {
      if a.page(scheme) == b.page(scheme) { not content.conflict(a.content, b.content) }
    }
  }
}

spec fn is_true_of(sighting: Sighting, image: Image) -> Bool {
  match sighting.page(image.scheme) {
    none => sighting.content is :silent
    some(page) => content.is_part_of(sighting.content, image.bytes(page))
  }
}

pub proof fn the_real_scheme_fits(image: Image, sightings: [Sighting]) {
  require every sighting in sightings { is_true_of(sighting, image) }
  claim fits(image.scheme, sightings)
}

const first_fingerprint_size = 16

pub type Evidence {
  pub readonly sightings: List<Sighting>,
  pub readonly remaining: List<Scheme>,  // Simplest first.
  pub readonly fingerprint_offsets: List<Offset>,
}
  claim every scheme: Scheme {
    @remaining.has(scheme) == (catalog.has(scheme) and fits(scheme, @sightings))
  }

pub fn Evidence.new() -> Evidence {
  Evidence {
    sightings: [],
    remaining: catalog,
    fingerprint_offsets: reader.scattered_offsets[..first_fingerprint_size],
  }
}

pub fn Evidence.record(edit self, sighting: Sighting) {
  claim @sightings == old @sightings + [sighting]
  claim every scheme in @remaining { (old @remaining).has(scheme) }

  // Samples that give two bytes for one offset conflict with themselves, so this comes first.
  @sightings.push(sighting)
  rivals = @sightings.filter(other => content.conflict(other.content, sighting.content))
  prove every other in @sightings {
    content.conflict(other.content, sighting.content)
      == content.conflict(sighting.content, other.content)
  }

  @remaining.retain(scheme => explains(scheme, sighting, rivals))
  for rival in rivals {
    if rival.content is :whole(these) and sighting.content is :whole(those) {
      content.sharpen(edit @fingerprint_offsets, these, those)
    }
  }
}

// The first look at the cartridge settles this, so by the first write all the schemes agree on it.
pub fn Evidence.open_save(self) -> Region? {
  claim match result {
    some(at) => any scheme in @remaining { scheme.exposes_save(Latches {}, at) }
    none => every scheme in @remaining { scheme.save?.gate != :always_open }
  }

  @remaining.first_where(scheme => scheme.save?.gate == :always_open)?.save?.at
}

pub spec fn was_seen_at_reset(sightings: [Sighting], region: Region, bytes: PageBytes) -> Bool {
  any sighting in sightings {
    sighting.probe.writes.is_empty()
      and sighting.region == region
      and sighting.content == :whole(bytes)
  }
}

// What the region held before anything was written, or none if it was silent.
pub fn Evidence.first_look(self, region: Region) -> read PageBytes? {
  claim if result is some(bytes) { was_seen_at_reset(@sightings, region, bytes) }

  for sighting in @sightings {
    if sighting.probe.writes.is_empty()
        and sighting.region == region
        and sighting.content is :whole(bytes) {
      return bytes
    }
  }

  none
}

fn explains(scheme: Scheme, sighting: Sighting, rivals: [Sighting]) -> Bool {
  page = sighting.page(scheme)
  (page is none) == (sighting.content is :silent)
    and rivals.all(rival => rival.page(scheme) != page)
}

pub spec fn was_read_whole(
  sightings: [Sighting],
  scheme: Scheme,
  page: Page,
  bytes: PageBytes,
) -> Bool {
  any sighting in sightings {
    sighting.page(scheme) == page and sighting.content == :whole(bytes)
  }
}

pub fn Evidence.whole_page(self, scheme: Scheme, page: Page) -> read PageBytes? {
  claim if result is some(bytes) { was_read_whole(@sightings, scheme, page, bytes) }

  for sighting in @sightings {
    if sighting.content is :whole(bytes) and sighting.page(scheme) == page { return bytes }
  }

  none
}

pub spec fn is_read_from(image: Image, sightings: [Sighting]) -> Bool {
  (every bank, bytes in image.banks { was_read_whole(sightings, image.scheme, :bank(bank), bytes) })
    and if image.save is some(save) { was_read_whole(sightings, image.scheme, :save, save) }
}

// If what was seen is true, the real scheme's image is the cartridge, byte for byte.
pub proof fn the_real_image_is_exact(real: Image, dumped: Image, sightings: [Sighting]) {
  require every sighting in sightings { is_true_of(sighting, real) }
  require dumped.scheme == real.scheme, is_read_from(dumped, sightings)
  claim dumped == real
}

// Returns what the chips hold under this scheme, or none until all of it has been read. No page is
// ever filled in from another that has the same fingerprint.
pub fn Evidence.image(self, scheme: Scheme) -> Image? {
  claim if result is some(image) { image.scheme == scheme and is_read_from(image, @sightings) }

  var banks = List<PageBytes>()
  for bank in 0..scheme.banks { banks.push(try @whole_page(scheme, :bank(bank))) }
  if scheme.save is none { return Image { scheme, banks, save: none } }
  Image { scheme, banks, save: try @whole_page(scheme, :save) }
}

pub fn Evidence.unread_pages(self, scheme: Scheme) -> List<Page> {
  claim every page: Page {
    result.has(page)
      == (scheme.pages().has(page) and not any sighting in @sightings {
        sighting.content is :whole(_) and sighting.page(scheme) == page
      })
  }

  var unread = scheme.pages()
  for sighting in @sightings {
    if sighting.content is :whole(_) and sighting.page(scheme) is some(read_page) {
      unread.retain(page => page != read_page)
    }
  }

  unread
}

spec fn was_page_read(sightings: [Sighting], scheme: Scheme, page: Page) -> Bool {
  any sighting in sightings {
    sighting.page(scheme) == page and sighting.content is :whole(_)
  }
}

pub spec fn was_all_read(sightings: [Sighting], scheme: Scheme) -> Bool {
  (every bank in 0..scheme.banks { was_page_read(sightings, scheme, :bank(bank)) })
    and (scheme.save is none or was_page_read(sightings, scheme, :save))
}

// The files follow the simplest scheme, which may not be the real one. They still leave nothing
// out.
pub proof fn no_page_is_lost(real: Image, dumped: Image, sightings: [Sighting]) {
  require every sighting in sightings { is_true_of(sighting, real) }
  require was_all_read(sightings, real.scheme)
  require fits(dumped.scheme, sightings), is_read_from(dumped, sightings)
  claim every bank in real.banks { holds(dumped, bank) }
  claim if real.save is some(save) { holds(dumped, save) }

  prove every sighting in sightings {
    if sighting.content is :whole(bytes) { holds(dumped, bytes) }
  } by {
    page_is_kept(dumped, sightings, sighting)
  }
}

spec fn holds(image: Image, bytes: PageBytes) -> Bool {
  image.banks.has(bytes) or image.save == bytes
}

proof fn page_is_kept(dumped: Image, sightings: [Sighting], sighting: Sighting) {
  require fits(dumped.scheme, sightings), is_read_from(dumped, sightings), sightings.has(sighting)
  claim if sighting.content is :whole(bytes) { holds(dumped, bytes) }

  if sighting.content is :whole(bytes) and sighting.page(dumped.scheme) is some(:bank(bank)) {
    prove was_read_whole(sightings, dumped.scheme, :bank(bank), dumped.banks[bank])
  }
}

// Whether all of the cartridge has been read, whichever of the remaining schemes is the real one.
pub fn Evidence.is_complete(self) -> Bool {
  claim result == every scheme in @remaining { was_all_read(@sightings, scheme) }

  @remaining.all(scheme => @unread_pages(scheme).is_empty())
}
