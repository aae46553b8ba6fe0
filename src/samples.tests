// What the tests share: small trees and libraries, written by hand or generated, and a few helpers.
import file_details
import io
import ./detection { Reach }
import ./evidence { Overwrite }
import ./layers { Contents, Entry, Tree }
import ./scanning { Scan, ScannedMod }
import ./surveying { Survey }

pub fn file(text: Str) -> Entry { :file(Contents.of(text)) }

// Reads a listing such as "Data/a=old Saves/ start>Data/a", which has a file that holds "old", an
// empty folder and a link. The folders above each are added.
pub fn tree(listing: Str) -> Tree {
  var entries = Map<Text, Entry>()
  for word in listing.words() {
    (path, entry) = if word.cut('=') is (name, some(text)) {
      (name, file(text))
    } else if word.cut('>') is (name, some(target)) {
      (name, Entry.link(target))
    } else {
      (word.trim_suffix("/"), Entry.folder)
    }

    for above in layers.folders_above(path) { entries[above] = :folder }
    entries[path] = entry
  }

  entries
}

// Each mod is called by its listing.
pub fn scan_of(clean: Str, game: Str, mods: [Str]) -> Scan {
  library = mods.map(listing => ScannedMod { name: listing, tree: tree(listing) })
  Scan { game: tree(game), clean: tree(clean), library }
}

pub fn survey(clean: Str, game: Str, mods: [Str], reach: Reach = :at_top) -> Survey {
  Survey(scan_of(clean, game, mods), reach)
}

pub fn overwrite(losers: List<Size>, winners: List<Size>, files: Size = 1) -> Overwrite {
  Overwrite { winners, losers, paths: List.filled_by(files, n => "file{n}") }
}

pub fn scan_folder(folder: Path) -> Tree { scanning.scan(io.Folder.open_to_read(folder)) }

pub fn make_link(path: Str, to: Str) {
  file_details.make_symlink_below(io.Folder.open_to_edit("."), path, to)
}

const links_heading = "Links that weren't followed, so what they lead to isn't in the layers:\n"

// Returns the lines of a report's section about links, which has to come first.
pub fn listed_links(text: Str) -> List<Text> {
  section = text.split_text("\n\n").get(1) else panic("a report has sections")
  expect section.starts_with(links_heading) == text.contains(links_heading)
  listed = section.strip_prefix(links_heading) else return []
  expect not listed.is_empty()
  listed.lines().map(line => "{line.trim()}")
}

// There are few paths and contents, so that generated trees overlap and their kinds clash.
pub table Spot | path: Str {
  a            | "a"
  b            | "b"
  c            | "c"
  in_c         | "c/a"
  deep_in_c    | "c/a/b"
}

pub table Filling | suffix: Str {
  one             | "=1"
  two             | "=2"
  three           | "=3"
  empty           | "="
  folder          | "/"
  link            | ">a"
}

pub data Sketch { items: List<(Spot, Filling)> }

// A later item replaces whatever is in its way.
pub fn Sketch.tree(self) -> Tree {
  var words = List<(Str, Str)>()
  for (spot, filling) in @items {
    words.retain(((path, _)) => not path.starts_with("{spot.path}/"))
    words.push((spot.path, filling.suffix))
  }

  tree(words.map(((path, suffix)) => "{path}{suffix}").join(" "))
}

// Returns every order of the numbers below `count`.
pub fn every_order(count: Size) -> List<List<Size>> {
  if count == 0 { return [[]] }
  var orders = List<List<Size>>()
  for shorter in every_order(count - 1) {
    for at in 0..count {
      var order = shorter
      order.insert(at, count - 1)
      orders.push(order)
    }
  }

  orders
}

// Returns each order that results from moving one mod to any place.
pub fn every_move(order: [Size]) -> List<List<Size>> {
  var orders = List<List<Size>>()
  for from, mod in order {
    for to in 0..order.size {
      var other = copy order
      _ = other.remove(from)
      other.insert(to, mod)
      orders.push(other)
    }
  }

  orders
}
