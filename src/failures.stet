// The exit codes, and the message for each way that a command can fail.
import error
import io
import ./bus { Pin }
import ./contacts
import ./probe { Unsafe }
import ./prober { Coverage }
import ./reader
import ./report
import ./request
import ./restoration
import ./stray { Hit, Strayed }

pub table Exit     | code: u8 {
  complete         | 0
  unreadable       | 1
  bad_input        | 2
  not_saved        | 3
  maybe_incomplete | 4
  refused          | 5
  not_restored     | 6
  not_printed      | 101
}

pub data Failure { exit: Exit, message: Text } where exit != :complete

pub fn wrong_argument(argument: request.Malformed) -> Failure {
  message = match argument {
    :address(text) => "ADDRESS must be four hex digits that end in 0, not \"{text}\""
    :write(text) => "a WRITE must be four hex digits, = and two more, not \"{text}\""
    :too_many_writes => "a peek takes at most {request.max_writes} WRITEs"
  }

  Failure { exit: :bad_input, message }
}

pub fn wrong_files(reason: Str) -> Failure { Failure { exit: :bad_input, message: reason } }

pub fn cartridge_not_saved(reason: error.Error) -> Failure {
  Failure { exit: :not_saved, message: "the cartridge wasn't saved: {reason}" }
}

pub fn dump_not_saved(reason: error.Error) -> Failure {
  Failure { exit: :not_saved, message: "the dump wasn't saved: {reason}" }
}

// Gives every command the same message for a cartridge that can't be read.
pub fn explain_faults<T>(
  work: fn() -> T fails contacts.Fault | reader.Unsteady | Strayed | prober.NoSchemeFits | Failure,
) -> T {
  work() catch e {
    message = match e {
      contacts.Fault(:no_answer) => "nothing answers, so reseat the cartridge"
      contacts.Fault(:suspect(pins)) => cleaning_text(pins)
      contacts.Fault(:looks_small(pins)) => cleaning_text(pins)
      reader.Unsteady(unsteady) =>
        "reads at {report.address_text(unsteady.address)} disagree, so clean the contacts"
      Strayed(strayed) => stray_text(strayed)
      prober.NoSchemeFits(_) => "no known scheme fits, or a contact is dirty, so probing stopped"
      Failure(failure) => fail failure
    }

    fail Failure { exit: :unreadable, message }
  }
}

// This is for `dump` alone, since no other command has the option.
pub fn needs_small_chip_option(pins: [Pin]) -> Failure {
  hint = "if cleaning doesn't help, the ROM may be a small chip: try --small-chip"
  Failure { exit: :unreadable, message: "{cleaning_text(pins)} ({hint})" }
}

fn cleaning_text(pins: [Pin]) -> Text {
  "clean these contacts and try again: {report.pins_text(pins)}"
}

fn stray_text(strayed: Strayed) -> Text {
  places = strayed.hits.map(hit_text).join(", and ")
  "a write strayed onto the save {places}, so clean the contacts"
}

fn hit_text(hit: Hit) -> Text {
  original = report.byte_text(hit.original)
  outcome = if hit.is_put_back { "was put back" } else { "couldn't be put back" }
  "at {report.address_text(hit.address)}, whose byte {original} {outcome}"
}

pub fn restore_refused(refusal: restoration.Refusal, coverage: Coverage) -> Failure {
  Failure { exit: :refused, message: refusal_text(refusal, coverage) }
}

// A quick dump can miss banks, so the ROMs may differ just because only one of the two was quick.
table refusal_text(refusal: restoration.Refusal, coverage: Coverage) -> Str {
  :another_rom  | :simplest_scheme => "the dump is of another ROM, or --quick missed part of this one (try without it)"
  :another_rom  | :every_scheme    => "the dump is of another ROM, or was made with --quick (if so, restore it with --quick)"
  :no_save      | _                => "no save was found"
  :out_of_reach | _                => "can't tell how to reach the save"
}

pub fn partly_written() -> Failure {
  message = "the save may be partly written, so clean the contacts and restore again "
    + "(the old one is in the backup)"
  Failure { exit: :not_restored, message }
}

pub fn save_not_replaced(reason: io.Error) -> Failure {
  Failure { exit: :not_restored, message: "the cartridge didn't keep its new save: {reason}" }
}

// Tells of both failures, and has the later one's exit code.
pub fn Failure.followed_by(self, later: Failure) -> Failure {
  Failure { exit: later.exit, message: "{@message}; {later.message}" }
}

pub fn peek_refused(reason: Unsafe) -> Failure {
  Failure { exit: :refused, message: unsafe_text(reason) }
}

table unsafe_text(reason: Unsafe) -> Str {
  :lands_on_save       => "these writes could land on the saved game, so they weren't made"
  :lands_after_dropout => "one dropout could carry these writes onto the saved game, so they weren't made (if one opens the save, try it last)"
}

pub fn line_not_printed(reason: io.Error) -> Failure {
  Failure { exit: :not_printed, message: "the line wasn't printed: {reason}" }
}
