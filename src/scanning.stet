// Reads folders into trees. The only links that it reads through are those at the library's top. A
// scan fails if anything can't be read, since a plan that left it out wouldn't reproduce the game.
import cores
import file_details
import io
import sha256
import system
import ./layers { Contents, Entry, Tree }

// Works out the Contents of a file that arrives in pieces.
pub type Hasher { size: Size = 0, hash: sha256.Sha256 }

pub fn Hasher.new() -> Hasher { Hasher { hash: sha256.Sha256.new() } }

pub fn Hasher.add(edit self, piece: [u8]) {
  @size += piece.size
  @hash.add(piece)
}

pub fn Hasher.contents(self) -> Contents { Contents { size: @size, digest: @hash.digest() } }

fn hash_file(file: io.File) -> Contents {
  file.fail_if_changed(() => {
    var hasher = Hasher.new()
    file.read_with(piece => hasher.add(piece))
    hasher.contents()
  })
}

fn read_entry(top: io.Folder, found: io.Entry) -> Entry {
  match found.stat.kind {
    :folder => :folder
    :file => :file(hash_file(top.open(found.name)))
    :link => :link(system.decode_file_name(file_details.link_target_in(top, found.name)))
    :pipe | :socket | :char_device | :block_device | :unknown =>
      fail top.error(found.name, :not_file)
  }
}

pub fn scan(top: io.Folder) -> Tree {
  listing = top.walk(enter: _ => true)
  Map.of_pairs(cores.map(listing, found => (copy found.name, read_entry(top, found))))
}

pub data ModFolder { name: Text, path: Path }

// A mod just as it is in the library.
pub data ScannedMod { name: Text, tree: Tree }

fn ModFolder.scan(self) -> ScannedMod {
  ScannedMod { name: @name, tree: scan(io.Folder.open_to_read(@path)) }
}

// `skipped` names what doesn't lead to a folder, such as an archive that wasn't unpacked.
pub data Library { mods: List<ModFolder>, skipped: List<Text> }

pub fn Library.paths(self) -> List<Path> { @mods.map(mod => copy mod.path) }

fn leads_to_folder(link: Path) -> Bool {
  // A loop of links leads to nothing. But what can't be looked at may be a mod that shares files.
  found = io.stat(link) catch io.Error { reason: :invalid, .. } { return false }
  found is some(stat) and stat.kind is :folder
}

pub fn list_library(top: Path) -> Library {
  var library = Library { mods: [], skipped: [] }
  for found in io.Folder.open_to_read(top).list() {
    path: Path = "{top}/{found.name}"
    if found.stat.kind is :folder {
      library.mods.push(ModFolder { name: found.name, path })
    } else if found.stat.kind is :link and leads_to_folder(path.any_links()) {
      library.mods.push(ModFolder { name: found.name, path: path.any_links() })
    } else {
      library.skipped.push(found.name)
    }
  }

  library
}

// Returns the paths of the links that lead to folders, in the tree that was scanned at `top`.
fn folder_links(top: Path, tree: Tree) -> List<Text> {
  tree.filter((_, entry) => entry is :link(_)).keys().filter(path => {
    link = top.inside(path) else panic("a scan's paths are inside its top")

    // The plan doesn't depend on the answer, so a link that can't be resolved needn't stop the run.
    leads_to_folder(link.any_links()) catch _ { false }
  })
}

// What a scan notices but doesn't read. The links are those that lead to folders, by their paths as
// they're spelled on disk.
pub data Unread {
  skipped: List<Text> = [],  // what the library has besides mods
  game_links: List<Text> = [],
  clean_links: List<Text> = [],
  mod_links: List<List<Text>> = [],  // a list for each mod in the library
}

// What was found in the three folders that the player named.
pub data Scan { game: Tree, clean: Tree, library: List<ScannedMod>, unread: Unread = Unread {} }

// The game or its clean copy, ready to be scanned.
pub type OpenFolder { path: Path, top: io.Folder }

pub fn open(path: Path) -> OpenFolder { OpenFolder { path, top: io.Folder.open_to_read(path) } }

pub fn scan_all(game: OpenFolder, clean: OpenFolder, library: Library) -> Scan {
  mods = library.mods.map(mod => mod.scan())
  (in_game, in_clean) = (scan(game.top), scan(clean.top))
  unread = Unread {
    skipped: library.skipped,
    game_links: folder_links(game.path, in_game),
    clean_links: folder_links(clean.path, in_clean),
    mod_links: List.filled_by(mods.size, at => folder_links(library.mods[at].path, mods[at].tree)),
  }

  Scan { game: in_game, clean: in_clean, library: mods, unread }
}
