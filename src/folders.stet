// The folders that hold a simulated cartridge or a dump: rom.bin, any save.bin, and a JSON file.
part folders/links

import error
import file_details
import file_trees
import io
import json { Json }
import system
import ./bus { PageBytes, page_size }
import ./description { Description }
import ./image { Image }
import ./restoration { SavedGame }
import ./scheme { BankCount, Scheme, max_banks }
import ./sim/cartridge { Cartridge, Condition }

data CartridgeFile is Json { scheme: Scheme, condition: Condition = Condition {} }

pub fn load_cartridge(folder: Path) -> Cartridge {
  json_file: Path = "{folder}/cartridge.json"
  refuse_link_out(folder, json_file)
  file = json.decode_strict<CartridgeFile>(io.read(json_file)) catch json.Error(e) {
    fail error.other("cartridge.json: {e}")
  }

  rom = read_exactly(folder, "{folder}/rom.bin", file.scheme.banks * page_size)
  save_file: Path = "{folder}/save.bin"
  image = Image {
    scheme: file.scheme,
    banks: List.filled_by(file.scheme.banks, bank => copy rom[bank * page_size..][..page_size]),
    save: if file.scheme.save is none { none } else { read_exactly(folder, save_file, page_size) },
  }

  Cartridge(image, file.condition)
}

fn read_exactly(folder: Path, file: Path, size: Size) -> List<u8> {
  wrong_size = error.other("{name_of(file)} must be {size} bytes for this scheme")
  bytes = read_at_most(folder, file, size) else fail wrong_size
  if bytes.size != size { fail wrong_size }
  bytes
}

// Returns none if the file is larger.
fn read_at_most(folder: Path, file: Path, size: Size) -> List<u8>? {
  refuse_link_out(folder, file)
  io.read(file, max_bytes: size) catch io.Error { reason: :too_large, .. } { none }
}

// The cartridge has files of the same names, so a message gives the whole path.
pub fn load_saved_game(folder: Path) -> SavedGame {
  save_file: Path = "{folder}/save.bin"
  wrong_save = error.other("{save_file} must be 8 KiB")
  save = read_at_most(folder, save_file, page_size) else fail wrong_save
  if save.size != page_size { fail wrong_save }

  rom_file: Path = "{folder}/rom.bin"
  wrong_rom = error.other("{rom_file} must be 1, 2, 4, 8, 16 or 32 banks of 8 KiB")
  rom = read_at_most(folder, rom_file, max_banks * page_size) else fail wrong_rom
  if rom.size % page_size != 0 or BankCount.of(rom.size / page_size) is none { fail wrong_rom }
  SavedGame { rom, save }
}

// The limits don't let a link be followed out of its folder. But any call that tries also prints
// advice for a programmer, so such a link has to be found first.
fn refuse_link_out(folder: Path, file: Path) {
  if leads_outside(folder, name_of(file)) {
    fail error.other("{file} is a link to outside its folder, so copy the file in")
  }
}

fn name_of(file: Path) -> Text {
  names_in(file.display()).last() else panic("a file has a name")
}

pub fn replace_save(cartridge_folder: Path, save: PageBytes) {
  io.save("{cartridge_folder}/save.bin", save)
}

pub fn save_cartridge(folder: Path, cartridge: Cartridge) {
  file = CartridgeFile { scheme: cartridge.image.scheme, condition: cartridge.condition }
  save_new_folder(folder, cartridge.image, "cartridge.json", json.encode(file))
}

pub fn save_dump(folder: Path, image: Image, board: Description) {
  save_new_folder(folder, image, "board.json", json.encode(board))
}

// The folder appears whole or not at all, and never replaces one that might hold a saved game.
const new_folder = system.TreeOptions { max_total_bytes: Size.largest(), mode: 0o666 }

data Abandoned {}

// Begins a save and abandons it, so it fails just as a real one would, and leaves nothing behind.
pub fn rehearse_save(folder: Path) {
  file_trees.save_tree_with(folder, new_folder, _ => fail Abandoned {}) catch Abandoned(_) {}
}

fn save_new_folder(folder: Path, image: Image, json_name: Str, encoded: Str) {
  file_trees.save_tree_with(folder, new_folder, (edit tree) => {
    tree.add_file("rom.bin", fill: add => add(image.rom()))
    if image.save is some(save) { tree.add_file("save.bin", fill: add => add(save)) }
    tree.add_file(json_name, fill: add => add("{json.pretty(encoded)}\n"))
  })
}
