// Finds out whether a file is a link to outside its folder. It follows the links by hand, and looks
// at nothing outside.
part of folders

// The system gives up on a path after this many.
const max_links = 40

// How a walk within the folder ends.
type WalkEnd =
  | arrived
  | dead_end                 // A name was missing, or there were too many links.
  | left(ahead: List<Text>)  // It left the folder, with these names still to go.

fn leads_outside(folder: Path, name: Str) -> Bool {
  var links_followed = 0
  match walk(folder, [name], edit links_followed) {
    :arrived | :dead_end => false  // Reading the file will report a dead end.
    :left(ahead) => not comes_back(folder, ahead, edit links_followed)
  }
}

// Whether a path that has left the folder ends in it after all.
fn comes_back(folder: Path, ahead: [Text], edit links_followed: Int) -> Bool {
  names = way_back(folder, ahead) else return false
  match walk(folder, names, edit links_followed) {
    :arrived => true
    :dead_end => false  // This suggests that it went to another folder of the same name.
    :left(still_ahead) => comes_back(folder, still_ahead, edit links_followed)
  }
}

// Starts at the top of the folder, and goes on for as long as it stays inside.
fn walk(folder: Path, take ahead: List<Text>, edit links_followed: Int) -> WalkEnd {
  var passed = List<Text>()
  while not ahead.is_empty() {
    name = ahead.remove(0)
    if name == ".." {
      if passed.pop() is none { return :left(ahead) }
      continue
    }

    passed.push(name)
    path = folder.inside(passed.join("/")) else panic("they're all plain names")
    entry = file_details.metadata(path, follow: false) else return :dead_end
    if entry.kind != :link { continue }

    // The link's target takes the place of its name.
    _ = passed.pop()
    links_followed += 1
    if links_followed > max_links { return :dead_end }

    target = system.decode_file_name(file_details.link_target(path))
    if target.strip_prefix("{io.real_path(folder)}/") is some(below) {
      passed.clear()
      ahead = names_in(below) + ahead
    } else {
      ahead = names_in(target) + ahead
      if target.starts_with("/") { return :left(ahead) }
    }
  }

  :arrived
}

// Other links can give the folder other paths, which can't be looked at. So a path that has left is
// taken to come back where it has the folder's name, and the limits have the last word.
fn way_back(folder: Path, ahead: [Text]) -> List<Text>? {
  if ahead.is_empty() { return none }
  own_names = [folder.display(), io.real_path(folder)].filter_map(path => names_in(path).last())
  at = try ahead[..ahead.size - 1].find_last_where(name => own_names.has(name))
  copy ahead[at + 1..]
}

fn names_in(path: Str) -> List<Text> {
  path.split('/').filter(name => name is not "" | ".").map(name => Text(name))
}
