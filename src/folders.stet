// The folders that hold a simulated cartridge or a dump: rom.bin, any save.bin, and a JSON file.
part folders/links

import error
import file_details
import file_trees
import io
import json { Json }
import system
import ./bus { PageBytes, page_size }
import ./description { Description }
import ./image { Image }
import ./restoration { SavedGame }
import ./scheme { Scheme }
import ./sim/cartridge { Cartridge, Condition }

data CartridgeFile is Json { scheme: Scheme, condition: Condition = Condition {} }

// The files that are ever read.
table File       | file_name: Str {
  cartridge_json | "cartridge.json"
  rom            | "rom.bin"
  save           | "save.bin"
}

// Each is spelled out, since a name that's data wouldn't let a link leave the folder and come back.
fn File.path_in(self, folder: Path) -> Path {
  match self {
    :cartridge_json => "{folder}/cartridge.json"
    :rom => "{folder}/rom.bin"
    :save => "{folder}/save.bin"
  }
}

pub fn load_cartridge(folder: Path) -> Cartridge {
  file = json.decode_strict<CartridgeFile>(read_in(folder, :cartridge_json)) catch json.Error(e) {
    fail error.other("cartridge.json: {e}")
  }

  rom = read_chip(folder, :rom, file.scheme.banks * page_size)
  image = Image {
    scheme: file.scheme,
    banks: List.filled_by(file.scheme.banks, bank => copy rom[bank * page_size..][..page_size]),
    save: if file.scheme.save is none { none } else { read_chip(folder, :save, page_size) },
  }

  Cartridge(image, file.condition)
}

fn read_chip(folder: Path, file: File, size: Size) -> List<u8> {
  read_sized(folder, file, [size])
    else fail error.other("{file.file_name} must be {size} bytes for this scheme")
}

const rom_sizes: List<Int> = Set.of(scheme.catalog.map(board => board.banks * page_size)).keys()

// The cartridge has files of the same names, so a message gives the whole path.
pub fn load_saved_game(folder: Path) -> SavedGame {
  save = read_sized(folder, :save, [page_size])
    else fail error.other("{File.save.path_in(folder)} must be 8 KiB")
  rom = read_sized(folder, :rom, rom_sizes)
    else fail error.other("{File.rom.path_in(folder)} must be 1, 2, 4, 8, 16 or 32 banks of 8 KiB")
  SavedGame { rom, save }
}

// Returns none unless the file has one of these sizes.
fn read_sized(folder: Path, file: File, sizes: [Int]) -> List<u8>? {
  largest = sizes.max() else panic("some size is allowed")
  bytes = read_in(folder, file, largest) catch io.Error { reason: :too_large, .. } { return none }
  if sizes.has(bytes.size) { bytes } else { none }
}

// The limits don't let a link be followed out of its folder. But any call that tries also prints
// advice for a programmer, so such a link has to be found first.
fn read_in(folder: Path, file: File, max_bytes: Int = system.no_limit) -> List<u8> {
  path = file.path_in(folder)
  if leads_outside(folder, file.file_name) {
    fail error.other("{path} is a link to outside its folder, so copy the file in")
  }

  io.read(path, max_bytes)
}

pub fn replace_save(cartridge_folder: Path, save: PageBytes) {
  io.save("{cartridge_folder}/save.bin", save)
}

pub fn save_cartridge(folder: Path, cartridge: Cartridge) {
  file = CartridgeFile { scheme: cartridge.image.scheme, condition: cartridge.condition }
  save_new_folder(folder, cartridge.image, "cartridge.json", json.encode(file))
}

pub fn save_dump(folder: Path, image: Image, board: Description) {
  save_new_folder(folder, image, "board.json", json.encode(board))
}

// The folder appears whole or not at all, and never replaces one that might hold a saved game.
const new_folder = system.TreeOptions { max_total_bytes: Size.largest(), mode: 0o666 }

data Abandoned {}

// Begins a save and abandons it, so it fails just as a real one would, and leaves nothing behind.
pub fn rehearse_save(folder: Path) {
  file_trees.save_tree_with(folder, new_folder, _ => fail Abandoned {}) catch Abandoned(_) {}
}

fn save_new_folder(folder: Path, image: Image, json_name: Str, encoded: Str) {
  file_trees.save_tree_with(folder, new_folder, (edit tree) => {
    tree.add_file("rom.bin", fill: add => add(image.rom()))
    if image.save is some(save) { tree.add_file("save.bin", fill: add => add(save)) }
    tree.add_file(json_name, fill: add => add("{json.pretty(encoded)}\n"))
  })
}
