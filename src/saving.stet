// Makes a new folder, which appears complete or not at all. It's the only module that writes.
import file_details
import file_trees
import io
import system { EntryMetadata, UnpackStep }
import ./layers { Contents, Entry }
import ./scanning { Hasher }

// Something that a scan found at `path`, in the folder that has the position `source`.
pub data Original { source: Size, path: Text, entry: Entry }

pub type Filling = copy_of(Original) | new_file(Text)

pub data Item { path: Text, filling: Filling }

// A file that's partly copied.
type Transfer { file: io.File, expected: Contents, at: Size = 0, hasher: Hasher }

// Adds the next piece of the file to `out`, or returns false at its end. What was copied is
// compared with what was scanned, so a file that has changed since then can't spoil the layers.
fn Transfer.advance(edit self, edit out: List<u8>) -> Bool {
  piece = @file.next_at(edit @at) else {
    if @hasher.contents() != @expected { fail @file.error(:changed) }
    return false
  }

  @hasher.add(piece)
  out.extend(piece)
  true
}

// Only one source is open at a time, since there can be more of them than a program may have open.
type Copier {
  sources: [Path],
  items: [Item],
  has_closed_top: Bool = false,
  done: Size = 0,
  open_source: Size = 0,
  source: io.Folder,
  transfer: Transfer? = none,
}

fn Copier.start_copy(edit self, path: Str, original: Original) -> UnpackStep {
  if original.source != @open_source {
    @source = io.Folder.open_to_read(@sources[original.source])
    @open_source = original.source
  }

  source = @source
  details =
    file_details.metadata_in(source, original.path) else fail source.error(original.path, :missing)
  kept = EntryMetadata { mode: details.mode & 0o777, modified: details.modified.seconds }
  match original.entry {
    :folder => :folder(path, kept)
    :link(target) => :link(path, target, kept)
    :file(expected) => {
      @transfer = Transfer { file: source.open(original.path), expected, hasher: Hasher.new() }
      :file(path, kept)
    }
  }
}

fn Copier.step(edit self, edit out: List<u8>) -> UnpackStep {
  // The top has no name, and has been made already. Until it's finished, it's in a private folder.
  if not @has_closed_top {
    @has_closed_top = true
    return :folder("", EntryMetadata { mode: 0o700, is_duplicate: true })
  }

  if edit @transfer is some(transfer) and transfer.advance(edit out) { return :bytes }

  @transfer = none
  item = @items.get(@done) else return :done
  @done += 1
  match item.filling {
    :copy_of(original) => @start_copy(item.path, original)
    :new_file(text) => {
      out.extend(text)
      :file(item.path, EntryMetadata {})
    }
  }
}

// The mode for files that aren't copies. It gives nothing to a group, or to others, if the mode of
// `folder` keeps them out.
fn mode_like(folder: io.Folder) -> Int {
  found = Int(file_details.metadata_of(folder).mode)
  group = if (found & 0o010) != 0 { found & 0o060 } else { 0 }
  others = if (found & 0o001) != 0 { found & 0o006 } else { 0 }
  0o600 | group | others
}

// Creates the folder `to`, which mustn't exist, and which only its owner may enter. New files get a
// mode like the first source's. Each folder has to come before the items inside it.
pub fn save_new_folder(to: Path, sources: [Path], items: [Item]) {
  source = io.Folder.open_to_read(sources[0])

  // The default limits are for strangers' archives, but these files are on the player's disk
  // already. Links are copied as they are, wherever they lead, and none is followed.
  options = system.TreeOptions {
    max_total_bytes: Size.largest(),
    max_entries: Size.largest(),
    max_name_bytes: Size.largest(),
    max_depth: Size.largest(),
    special_files: :inside_links_or_reject,
    allow_control_chars: true,
    allow_executable: true,
    mode: mode_like(source),
  }.any_links()

  var copier = Copier { sources, items, source }
  keep = file_trees.Preserve { times: true, modes: true }
  _ = file_trees.save_tree_preserving(
    to,
    options,
    keep,
    none,
    (_, edit out) => copier.step(edit out),
  )
}
