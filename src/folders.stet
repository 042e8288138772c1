// The folders that hold a simulated cartridge or a dump: rom.bin, any save.bin, and a JSON file.
import error
import file_trees
import io
import json { Json }
import system
import ./bus { page_size }
import ./description { Description }
import ./image { Image }
import ./scheme { Scheme }
import ./sim/cartridge { Cartridge, Condition }

data CartridgeFile is Json { scheme: Scheme, condition: Condition = Condition {} }

pub fn load_cartridge(folder: Path) -> Cartridge {
  file = json.decode_strict<CartridgeFile>(io.read("{folder}/cartridge.json")) catch json.Error(e) {
    fail error.other("cartridge.json: {e}")
  }

  rom = read_exactly(folder, "rom.bin", file.scheme.banks * page_size)
  image = Image {
    scheme: file.scheme,
    banks: List.filled_by(file.scheme.banks, bank => copy rom[bank * page_size..][..page_size]),
    save: if file.scheme.save is none { none } else { read_exactly(folder, "save.bin", page_size) },
  }

  Cartridge(image, file.condition)
}

fn read_exactly(folder: Path, name: Str, size: Size) -> List<u8> {
  wrong_size = error.other("{name} must be {size} bytes for this scheme")
  bytes = io.read("{folder}/{name}", max_bytes: size) catch io.Error { reason: :too_large, .. } {
    fail wrong_size
  }

  if bytes.size != size { fail wrong_size }
  bytes
}

pub fn save_cartridge(folder: Path, cartridge: Cartridge) {
  file = CartridgeFile { scheme: cartridge.image.scheme, condition: cartridge.condition }
  save_new_folder(folder, cartridge.image, "cartridge.json", json.encode(file))
}

pub fn save_dump(folder: Path, image: Image, board: Description) {
  save_new_folder(folder, image, "board.json", json.encode(board))
}

// The folder appears whole or not at all, and never replaces one that might hold a saved game.
const new_folder = system.TreeOptions { max_total_bytes: Size.largest(), mode: 0o666 }

data Abandoned {}

// Begins a save and abandons it, so it fails just as a real one would, and leaves nothing behind.
pub fn rehearse_save(folder: Path) {
  file_trees.save_tree_with(folder, new_folder, _ => fail Abandoned {}) catch Abandoned(_) {}
}

fn save_new_folder(folder: Path, image: Image, json_name: Str, encoded: Str) {
  file_trees.save_tree_with(folder, new_folder, (edit tree) => {
    tree.add_file("rom.bin", fill: add => add(image.rom()))
    if image.save is some(save) { tree.add_file("save.bin", fill: add => add(save)) }
    tree.add_file(json_name, fill: add => add("{json.pretty(encoded)}\n"))
  })
}
