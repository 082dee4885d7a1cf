// Reads names from the disk into a Tree as they're asked for. It follows no link and opens no file.
import file_details
import io
import system { FsError }
import unix { Metadata }
import ./tree { Contents, Id, Inode, Kind, Tree, join, stamp_of }

pub type Survey {
  pub readonly tree: Tree,
  pub readonly gaps: Map<Text, FsError> = Map(),  // the paths that couldn't be read, and why
  disk: io.Folder,
}
  claim every id: Id, _ in @tree.nodes { @tree.is_named(id) }
  claim every method { @continues(old self) }

// What holds of all that edits a survey: what was seen stays, and a read that fails leaves a gap.
pub spec fn Survey.continues(self, earlier: Survey) -> Bool {
  @tree.extends(earlier.tree)
    and (earlier.gaps.is_empty() or not @gaps.is_empty())
    and if any_read_failed() { not @gaps.is_empty() }
}

pub spec fn any_read_failed() -> Bool {
  file_details.metadata_in failed _
    or file_details.link_target_in failed _
    or io.Folder.list_names failed _
}

pub type Lookup = found(Id) | missing | unreadable

pub fn Survey.new() -> Survey {
  disk = io.Folder.open_to_read("/")
  Survey { tree: Tree(stamp_of(file_details.metadata_of(disk).modified)), disk }
}

// Finds one name in a folder.
pub fn Survey.look(edit self, folder: Id, name: Str) -> Lookup {
  claim @tree.entry(folder, name) == if result is :found(id) { some(id) } else { none }
  claim if result is :unreadable { not @gaps.is_empty() }
  claim if result is :missing { file_details.metadata_in returned none }

  if @tree.child(folder, name) is some(id) { return :found(id) }

  path = join(@tree.nodes[folder].path, name)
  entry = read_entry(@disk, path[1..]) catch e {
    @gaps[path] = e.reason
    @tree.mark_absent(folder, name)
    return :unreadable
  }

  (kind, details) = entry else {
    @tree.mark_absent(folder, name)
    return :missing
  }

  id = @tree.add(folder, name, kind, stamp_of(details.modified))
  if details.kind is :folder { @tree.identify(id, inode_of(details)) }
  :found(id)
}

fn inode_of(details: Metadata) -> Inode { Inode { device: details.device, number: details.inode } }

fn read_entry(disk: io.Folder, path: Str) -> (Kind, Metadata)? {
  details = try file_details.metadata_in(disk, path)
  kind: Kind = match details.kind {
    :folder => :folder
    :file => :file(Contents { inode: inode_of(details), bytes: u64(details.size) })
    :link => :link(system.decode_file_name(file_details.link_target_in(disk, path)))
    :pipe | :socket | :char_device | :block_device | :unknown => :special
  }

  (kind, details)
}

// Returns all that's in a folder, by name. If it can't be listed, that's what is known of it.
pub fn Survey.list(edit self, folder: Id) -> List<Id> {
  claim @tree.is_listed(folder)
  claim every id: Id, node in @tree.nodes {
    if node.parent == folder { result.has(id) }
  }

  claim every id in result {
    Int(id) < @tree.nodes.size and @tree.nodes[id].parent == folder
  }

  // Each name that the disk gives is listed, unless one then can't be read or has gone.
  claim not @gaps.is_empty()
    or file_details.metadata_in returned none
    or every io.Folder.list_names returned names {
      every name in names {
        @tree.entry(folder, name) is some(id) and @tree.lists(folder, id)
      }
    }

  if not @tree.is_listed(folder) {
    path = @tree.nodes[folder].path
    names = @disk.list_names(path[1..]) catch e {
      @gaps[path] = e.reason
      []
    }

    for done, name in names {
      invariant @continues(old self) and not @tree.is_listed(folder)
      invariant not @gaps.is_empty()
        or file_details.metadata_in returned none
        or every seen in names[..done] { @tree.entry(folder, seen) is not none }

      _ = @look(folder, name)
    }

    @tree.mark_listed(folder)
  }

  @tree.nodes[folder].children.sorted_by(id => @tree.nodes[id].path[..])
}

pub fn Survey.finish(take self) -> (Tree, Map<Text, FsError>) { (@tree, @gaps) }
