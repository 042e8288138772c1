// Chooses what to try next.
import ./bus { Region }
import ./evidence { Evidence }
import ./probe { Probe, is_safe_under_all }
import ./scheme { Page, Scheme, Source }
import ./search { Setting }

// A probe to send, and the regions to look at afterward.
pub data Step { probe: Probe, regions: List<Region> }

// The window is one of these, and no other region ever changes.
const switched_regions = scheme.save_regions

// What a scheme says that a region will show. Equal fingerprints share a number.
type Expectation = silence | unseen | fingerprint(Int)

// The pages that have been fingerprinted, if the board has this scheme.
data Outlook { scheme: Scheme, known: Map<Page, Int> = Map() }

// Plans the probe about which the most pairs of schemes disagree. Its outcome rules out a scheme or
// fingerprints a new page, so these steps run out.
pub fn separating_step(evidence: Evidence) -> Step? {
  claim if result is some(step) { is_safe_under_all(step.probe, evidence.remaining) }

  outlooks = outlooks_of(evidence)
  var settings = Set<Setting>()
  for outlook in outlooks { settings.extend(outlook.telling_settings()) }

  probe = try search.best_probe(
    settings.keys(),
    evidence.remaining,
    trial => separated_pairs(outlooks, trial),
  )
  Step { probe, regions: switched_regions.filter(region => is_disputed(outlooks, probe, region)) }
}

fn outlooks_of(evidence: Evidence) -> List<Outlook> {
  var outlooks = evidence.remaining.map(scheme => Outlook { scheme })
  var numbers = Map<List<u8>, Int>()
  for sighting in evidence.sightings {
    fingerprint = sighting.content.fingerprint(evidence.fingerprint_offsets) else continue
    number = numbers.get_or_insert(fingerprint, numbers.size)
    for edit outlook in outlooks {
      if sighting.page(outlook.scheme) is some(page) { outlook.known[page] = number }
    }
  }

  outlooks
}

fn Outlook.expects(self, probe: Probe, region: Region) -> Expectation {
  page = probe.page_at(@scheme, region) else return :silence
  if @known.get(page) is some(number) { :fingerprint(number) } else { :unseen }
}

// The settings on which this scheme is likeliest to differ from another.
fn Outlook.telling_settings(self) -> List<Setting> {
  banks = List.filled_by(@scheme.banks, bank => u8(bank))
  var bytes: List<u8> = [u8(@scheme.banks)]  // This is just past the end.

  // A smaller ROM would be mirrored in the upper half.
  for half in banks.chunks(banks.size.ceil_div(2)) {
    if half.first_where(bank => not @known.has(:bank(bank))) is some(unseen) { bytes.push(unseen) }
  }

  // A bank that's unlike the first shows whether a write arrived, and whether a save covers it.
  unlike_first = banks.first_where(
    bank => @known.get(:bank(bank)) is some(number) and number != @known.get(:bank(0))
  )
  if unlike_first is some(bank) { bytes.extend([bank, bank | scheme.gate_bit]) }

  // If the save looks like every bank, only the silence past the end can give it away.
  looks = Set.of(@scheme.pages().map(page => @known.get(page)))
  if looks.size == 1 and @known.has(:save) and @scheme.register?.past_end == :silent {
    bytes.push(u8(@scheme.banks) | scheme.gate_bit)
  }

  bytes.flat_map(byte => settings_to_load(@scheme, byte)) + settings_to_show(@scheme, :save)
}

fn separated_pairs(outlooks: [Outlook], probe: Probe) -> Int {
  var groups = Map<[Expectation; 4], Int>()
  for outlook in outlooks {
    var expected = [Expectation.silence; 4]
    for i, region in switched_regions { expected[i] = outlook.expects(probe, region) }
    groups.increment(expected)
  }

  groups.values().sum(size => size * (outlooks.size - size)) / 2
}

fn is_disputed(outlooks: [Outlook], probe: Probe, region: Region) -> Bool {
  Set.of(outlooks.map(outlook => outlook.expects(probe, region))).size > 1
}

data Unread { scheme: Scheme, pages: List<Page> }

// Plans the full read that's new to the most of the wanted schemes. Where they disagree about the
// register, a probe can load every one of their registers, so that one read serves them all.
pub fn reading_step(evidence: Evidence, wanted: [Scheme]) -> Step? {
  claim if result is some(step) { is_safe_under_all(step.probe, evidence.remaining) }

  needs = wanted.map(scheme => Unread { scheme, pages: evidence.unread_pages(scheme) })
  var settings = Set<Setting>()
  for need in needs {
    page = need.pages.first() else continue
    for setting in settings_to_show(need.scheme, page) {
      // On one source alone, it would load a 0 into a wide register that listens to the other.
      settings.add(Setting { ..setting, sources: copy Source.all })
    }
  }

  probe = try search.best_probe(settings.keys(), evidence.remaining, trial => {
    served(needs, trial, best_region(needs, trial))
  })

  Step { probe, regions: [best_region(needs, probe)] }
}

fn served(needs: [Unread], probe: Probe, region: Region) -> Int {
  needs.count(need => probe.page_at(need.scheme, region) is some(page) and need.pages.has(page))
}

fn best_region(needs: [Unread], probe: Probe) -> Region {
  switched_regions.max_by(region => served(needs, probe, region)) else panic("there are regions")
}

// Any one of these brings the page into view.
fn settings_to_show(board: Scheme, page: Page) -> List<Setting> {
  match (page, board.save?.gate) {
    (:bank(bank), _) => settings_to_load(board, u8(bank))
    (:save, some(:register_bit)) => settings_to_load(board, scheme.gate_bit)
    (:save, some(:key)) => [
      Setting { region: scheme.key_region, sources: [:data_pins], byte: scheme.key },
    ]
    (:save, some(:always_open) | none) => []
  }
}

// Both ends of the register's span are offered, since that tells a wide span from a narrow one.
fn settings_to_load(board: Scheme, byte: u8) -> List<Setting> {
  register = board.register else return []
  [register.at.first, register.at.last].map(address => {
    Setting { region: bus.region_of(address), sources: [register.source], byte }
  })
}
