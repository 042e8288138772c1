// Builds a good safe probe out of single register writes.
import ./bus { Region, Write }
import ./probe { Probe }
import ./scheme { Scheme, Source }

// A byte to offer to whatever listens in a region. One write can offer a byte on each source.
pub data Setting { region: Region, sources: List<Source>, byte: u8 }

// Starts from the setting that scores best alone, and adds each other one that raises the score.
// Returns none if no safe probe that it tried scores above 0.
pub fn best_probe(settings: [Setting], schemes: [Scheme], score: fn(Probe) -> Int) -> Probe? {
  claim if result is some(found) { probe.is_safe_under_all(found, schemes) }

  var ranked = settings.map(setting => (score(with_setting(Probe {}, setting)), setting))
  ranked.sort_by(((alone, _)) => -alone)

  var best = Probe {}, best_score = 0
  for (_, setting) in ranked {
    trial = with_setting(best, setting)
    trial_score = score(trial)
    if trial_score > best_score and trial.is_safe(schemes) {
      best = trial
      best_score = trial_score
    }
  }

  if best_score > 0 { best } else { none }
}

fn with_setting(base: Probe, setting: Setting) -> Probe {
  var write = base.writes.first_where(other => bus.region_of(other.address) == setting.region)
    else Write { address: setting.region.start, value: 0 }
  for source in setting.sources {
    match source {
      :data_pins => write.value = setting.byte
      :address_pins => write.address = setting.region.address(setting.byte)
    }
  }

  var writes = base.writes.filter(other => bus.region_of(other.address) != setting.region)
  writes.push(write)
  writes.sort_by(other => (turn(bus.region_of(other.address)), other.address))
  Probe { writes }
}

// Regions where a save may appear are written first, before other writes can open its gate. That
// lets more settings share a probe.
fn turn(region: Region) -> Int {
  scheme.save_regions.find(region) else scheme.save_regions.size
}
