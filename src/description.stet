// The description of a board, as it's saved in board.json.
import crc
import json { Json }
import ./bus { PageBytes, Pin, Waits }
import ./evidence { Evidence, was_read_whole }
import ./prober { Dump }
import ./scheme { Bank, Page, Scheme }

pub data Contents { bytes: Int, crc32: Text }

// One scheme that fits, with what's known of the banks if it's the real one.
pub data Candidate { scheme: Scheme, identical_banks: List<List<Bank>>, unread_pages: List<Page> }

pub data Description {
  is_complete: Bool,
  unchecked_pins: List<Pin> = [],
  read_waits: Waits,
  rom: Contents,
  save: Contents?,
  candidates: List<Candidate>,  // The ROM and the save are laid out as the first of these says.
}

pub Description is Json { omits_defaults = true }

// Any two banks that share a group were both read in full, and every byte was the same.
spec fn has_only_true_copies(candidate: Candidate, evidence: Evidence) -> Bool {
  every group in candidate.identical_banks {
    any bytes: PageBytes {
      every bank in group {
        was_read_whole(evidence.sightings, candidate.scheme, :bank(bank), bytes)
      }
    }
  }
}

pub fn describe(dump: Dump) -> Description {
  claim result.candidates.size == dump.evidence.remaining.size
  claim every i, candidate in result.candidates { candidate.scheme == dump.evidence.remaining[i] }
  claim every candidate in result.candidates { has_only_true_copies(candidate, dump.evidence) }
  claim result.unchecked_pins == dump.unchecked_pins
  claim result.is_complete == (dump.unchecked_pins.is_empty() and dump.evidence.is_complete())

  // A dead pin would have kept some bytes of every bank from being compared.
  claim if not dump.unchecked_pins.is_empty() {
    every candidate in result.candidates { candidate.identical_banks.is_empty() }
  }

  Description {
    is_complete: dump.unchecked_pins.is_empty() and dump.evidence.is_complete(),
    unchecked_pins: dump.unchecked_pins,
    read_waits: dump.waits,
    rom: contents_of(dump.image.rom()),
    save: dump.image.save.map(bytes => contents_of(bytes)),
    candidates: dump.evidence.remaining.map(scheme => candidate_for(dump, scheme)),
  }
}

// Whichever scheme is the real one, the board lacks one of these banks or has them in one group.
spec fn are_copies_under_all(candidates: [Candidate], a: Bank, b: Bank) -> Bool {
  every candidate in candidates {
    if a < candidate.scheme.banks and b < candidate.scheme.banks {
      any group in candidate.identical_banks { group.has(a) and group.has(b) }
    }
  }
}

spec fn are_all_copies(candidates: [Candidate], group: [Bank]) -> Bool {
  every a in group {
    every b in group { a == b or are_copies_under_all(candidates, a, b) }
  }
}

// The groups of banks that can be called identical without naming a scheme.
pub fn Description.identical_banks(self) -> List<List<Bank>> {
  claim every group in result { are_all_copies(@candidates, group) }

  // Mirrors only have numbers in a larger scheme.
  widest = @candidates.max_by(candidate => candidate.scheme.banks) else panic("a dump has a scheme")
  var groups = List<List<Bank>>()
  for bank in 0..widest.scheme.banks {
    invariant every group in groups { are_all_copies(@candidates, group) }

    match groups.find_where(group => group.all(other => are_copies(@candidates, other, bank))) {
      some(at) => groups[at].push(bank)
      none => groups.push([bank])
    }
  }

  groups.filter(group => group.size > 1)
}

fn are_copies(candidates: [Candidate], a: Bank, b: Bank) -> Bool {
  claim result == are_copies_under_all(candidates, a, b)

  candidates.all(candidate => {
    max(a, b) >= candidate.scheme.banks
      or candidate.identical_banks.any(group => group.has(a) and group.has(b))
  })
}

fn contents_of(bytes: [u8]) -> Contents {
  Contents { bytes: bytes.size, crc32: crc.crc32(0, bytes).hex(8) }
}

fn candidate_for(dump: Dump, scheme: Scheme) -> Candidate {
  claim result.scheme == scheme and has_only_true_copies(result, dump.evidence)
  claim dump.unchecked_pins.is_empty() or result.identical_banks.is_empty()

  evidence = dump.evidence
  var groups = Map<Bank, List<Bank>>()
  for bank in 0..scheme.banks {
    invariant every first, group in groups {
      evidence.whole_page(scheme, :bank(first)) is some(bytes) and every member in group {
        was_read_whole(evidence.sightings, scheme, :bank(member), bytes)
      }
    }

    if earlier_copy(evidence, scheme, bank) is some(first) {
      groups.get_or_insert(first, [first]).push(bank)
    }
  }

  Candidate {
    scheme,
    identical_banks: if dump.unchecked_pins.is_empty() { groups.values() } else { [] },
    unread_pages: evidence.unread_pages(scheme),
  }
}

fn earlier_copy(evidence: Evidence, scheme: Scheme, bank: Bank) -> Bank? {
  // Both banks were read in full, and every byte was the same.
  claim if result is some(earlier) {
    earlier < bank
      and evidence.whole_page(scheme, :bank(earlier)) is some(bytes)
      and was_read_whole(evidence.sightings, scheme, :bank(earlier), bytes)
      and was_read_whole(evidence.sightings, scheme, :bank(bank), bytes)
  }

  bytes = try evidence.whole_page(scheme, :bank(bank))
  for earlier in 0..bank {
    if evidence.whole_page(scheme, :bank(earlier)) is some(other) and other == bytes {
      return earlier
    }
  }

  none
}
