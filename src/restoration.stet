// Decides, from a dump of the cartridge, whether and how a saved game can be put back.
import ./bus { PageBytes, Region, Waits, Write }
import ./evidence { Evidence, was_read_whole }
import ./probe { Probe, is_safe_under_all, latches_after }
import ./prober { Dump }
import ./scheme { Scheme }

// A save to put back, and the ROM that it belongs to.
pub data SavedGame { rom: List<u8>, save: PageBytes }

pub type Refusal = another_rom | no_save | out_of_reach

// Only `plan` makes one, so whoever has one may write to the save.
pub type Restoration {
  pub readonly schemes: List<Scheme>,  // All that fit.
  pub readonly region: Region,
  pub readonly opener: Probe,
  pub readonly waits: Waits,
  pub readonly current: PageBytes,
  pub readonly wanted: PageBytes,
}
  claim @schemes.size > 0 and is_safe_under_all(@opener, @schemes)
  claim leaves_open(@opener.writes, @region, @schemes)

// After a reset and these writes, the save is in this region, whichever scheme is the real one.
pub spec fn leaves_open(writes: [Write], region: Region, schemes: [Scheme]) -> Bool {
  every scheme in schemes { scheme.exposes_save(latches_after(scheme, writes), region) }
}

pub fn plan(backup: Dump, game: SavedGame) -> Restoration {
  spec fitting = backup.evidence.remaining
  spec is_same_rom = game.rom == backup.image.rom()
  claim (fails Refusal.another_rom) == not is_same_rom
  claim (fails Refusal.no_save) == (is_same_rom and every scheme in fitting { scheme.save is none })
  claim if succeeds { result.schemes == fitting and result.wanted == game.save }
  claim if succeeds {
    every scheme in fitting { scheme.save == backup.image.scheme.save }
  }

  // Whichever scheme is the real one, the backup has the save that's about to be lost.
  claim if succeeds {
    backup.image.save == result.current and every scheme in fitting {
      was_read_whole(backup.evidence.sightings, scheme, :save, result.current)
    }
  }

  schemes = backup.evidence.remaining
  if game.rom != backup.image.rom() { fail Refusal.another_rom }
  if schemes.all(scheme => scheme.save is none) { fail Refusal.no_save }

  save = backup.image.scheme.save else fail Refusal.out_of_reach
  if schemes.any(scheme => scheme.save != save) { fail Refusal.out_of_reach }
  opener = find_opener(backup.evidence, save.at) else fail Refusal.out_of_reach
  Restoration {
    schemes,
    region: save.at,
    opener,
    waits: backup.waits,
    current: backup.image.bytes(:save),
    wanted: game.save,
  }
}

// Finds a probe after which the dump read the save in full, whichever scheme is the real one. That
// also shows that the backup holds the save, and not a bank that looks like it.
fn find_opener(evidence: Evidence, region: Region) -> Probe? {
  claim if result is some(opener) {
    is_safe_under_all(opener, evidence.remaining)
      and leaves_open(opener.writes, region, evidence.remaining)
      and any seen in evidence.sightings {
        seen.content is :whole(_)
          and every scheme in evidence.remaining { seen.page(scheme) == :save }
      }
  }

  schemes = evidence.remaining
  sighting = try evidence.sightings.first_where(seen => {
    seen.region == region
      and seen.content is :whole(_)
      and schemes.all(scheme => seen.page(scheme) == :save)
      and seen.probe.is_safe(schemes)
  })

  sighting.probe
}

// The write is for a byte of the save that differs from the file's, and has the file's value.
pub spec fn Restoration.calls_for(self, write: Write) -> Bool {
  offset = write.address % bus.page_size
  bus.region_of(write.address) == @region
    and write.value == @wanted[offset]
    and write.value != @current[offset]
}

// A write for each byte that differs.
pub fn Restoration.changes(self) -> List<Write> {
  claim every write in result { @calls_for(write) }
  claim result.is_empty() == (@current == @wanted)

  var changes = List<Write>()
  for offset, value in @wanted {
    if value != @current[offset] {
      changes.push(Write { address: @region.address(offset), value })
    }
  }

  changes
}
