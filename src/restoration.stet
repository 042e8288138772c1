// Decides, from a dump of the cartridge, whether and how a saved game can be put back.
import ./bus { PageBytes, Region, Waits, Write }
import ./evidence { Evidence }
import ./probe { Probe }
import ./prober { Dump }
import ./scheme { Scheme }

// A save to put back, and the ROM that it belongs to.
pub data SavedGame { rom: List<u8>, save: PageBytes }

pub table Refusal | message: Str {
  another_rom     | "the dump is of another ROM"
  no_save         | "no save was found"
  out_of_reach    | "can't tell how to reach the save"
}

// Only `plan` makes one, so whoever has one may write to the save.
pub type Restoration {
  pub readonly schemes: List<Scheme>,  // All that fit.
  pub readonly region: Region,
  pub readonly opener: Probe,
  pub readonly waits: Waits,
  pub readonly current: PageBytes,
  pub readonly wanted: PageBytes,
}

pub fn plan(backup: Dump, game: SavedGame) -> Restoration {
  schemes = backup.evidence.remaining
  if game.rom != backup.image.rom() { fail Refusal.another_rom }
  if schemes.all(scheme => scheme.save is none) { fail Refusal.no_save }

  save = backup.image.scheme.save else fail Refusal.out_of_reach
  if schemes.any(scheme => scheme.save != save) { fail Refusal.out_of_reach }
  opener = find_opener(backup.evidence, save.at) else fail Refusal.out_of_reach
  Restoration {
    schemes,
    region: save.at,
    opener,
    waits: backup.waits,
    current: backup.image.bytes(:save),
    wanted: game.save,
  }
}

// Finds a probe after which the dump read the save in full, whichever scheme is the real one. That
// also shows that the backup holds the save, and not a bank that looks like it.
fn find_opener(evidence: Evidence, region: Region) -> Probe? {
  schemes = evidence.remaining
  sighting = try evidence.sightings.first_where(seen => {
    seen.region == region
      and seen.content is :whole(_)
      and schemes.all(scheme => seen.page(scheme) == :save)
      and seen.probe.is_harmless(schemes)
      and seen.probe.tolerates_dropouts(schemes)
  })

  sighting.probe
}

// A write for each byte that differs.
pub fn Restoration.changes(self) -> List<Write> {
  var changes = List<Write>()
  for offset, value in @wanted {
    if value != @current[offset] {
      changes.push(Write { address: @region.address(offset), value })
    }
  }

  changes
}
