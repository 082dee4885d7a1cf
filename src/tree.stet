// The part of the file system that the survey has seen, held in memory.
import system { FileTime }

pub type Id = index of Tree.nodes

// Nanoseconds since 1970. A disk can store times that a Moment can't, and cleanups go by those too.
pub type Stamp = i128

pub fn stamp_of(time: FileTime) -> Stamp {
  i128(time.seconds) * 1_000_000_000 + time.subsecond_nanos
}

pub fn stamp_at(moment: Moment) -> Stamp { i128(moment.micros()) * 1000 }

pub data Inode { device: Int, number: Int }

// A file's data, which all of its hard links share.
pub data Contents { inode: Inode, bytes: u64 }

pub type Kind = folder | file(Contents) | link(target: Text) | special

// One name in a folder. `path` is absolute and leads through no link. Only the root has no parent.
pub data Node {
  path: Text,
  kind: Kind,
  modified: Stamp,
  parent: Id? = none,
  children: List<Id> = [],
}

pub fn Node.name(self) -> Str {
  claim result == @last_name()

  name_at(@path)
}

pub fn name_at(path: Str) -> Str { path.cut_last('/').1 else panic("a node's path is absolute") }

pub spec fn Node.last_name(self) -> [u8] { @path.cut_last('/').1 else "" }

pub fn is_name(text: Str) -> Bool { text is not ("" | "." | "..") and not text.has('/') }

// A bind mount shows one folder at several paths. Each of those is a node, and a view of the
// folder.
pub type Tree {
  pub readonly nodes: List<Node>,
  by_name: Map<(Id, Text), Id> = Map(),  // for each folder and name in it
  inodes: Map<Id, Inode> = Map(),        // of the folders
  views: Map<Inode, List<Id>> = Map(),
  listed: Map<Id, Size> = Map(),    // how many nodes there were once each folder was listed
  absent: Set<(Id, Text)> = Set(),  // names that weren't found, or have been freed
}
  claim @nodes.size > 0
  claim every _, count in @listed { count <= @nodes.size }
  claim every _, views in @views {
    every view in views { Int(view) < @nodes.size }
  }

  // Parents, children and names all tell the same story.
  claim every id: Id, node in @nodes {
    if node.parent is some(folder) { folder < id and @nodes[folder].children.has(id) }
  }

  claim every folder: Id, node in @nodes {
    every id in node.children { Int(id) < @nodes.size and @nodes[id].parent == folder }
  }

  claim every key, id in @by_name {
    Int(id) < @nodes.size
      and @nodes[id].parent == key.0
      and @nodes[id].last_name() == key.1
      and is_name(key.1)
  }

// Returns a tree that has only the root folder.
pub fn Tree.new(modified: Stamp) -> Tree {
  Tree { nodes: [Node { path: "/", kind: :folder, modified }] }
}

pub fn Tree.root(self) -> Id { Id.at(@nodes, 0) }

pub fn join(folder: Str, name: Str) -> Text {
  if folder == "/" { "/{name}" } else { "{folder}/{name}" }
}

pub fn names_in(path: Str) -> List<Text> {
  path.split('/').map(name => "{name}").filter(name => name != "" and name != ".")
}

// What a name in a folder stands for.
pub spec fn Tree.entry(self, folder: Id, name: [u8]) -> Id? {
  if is_utf8(name) and name.size <= Size.max_items() { @by_name.get((folder, name)) } else { none }
}

// Whether a node can be found by its name.
pub spec fn Tree.is_named(self, id: Id) -> Bool {
  @nodes.get(Int(id)) is some(node)
    and if node.parent is some(folder) { @entry(folder, node.last_name()) == id }
}

pub spec fn Tree.has_no_orphans(self) -> Bool {
  @is_named(@root()) and every id: Id, node in @nodes {
    if @is_named(id) and node.parent is some(folder) { @is_named(folder) }
  }
}

// Nothing that was in the earlier tree has lost its name, moved or changed its kind.
pub spec fn Tree.extends(self, earlier: Tree) -> Bool {
  @keeps_nodes_of(earlier)
    and (every folder, count in earlier.listed { @listed.get(folder) == count })
    and every key, id in earlier.by_name { @by_name.get(key) == id }
}

pub proof fn extends_in_turn(first: Tree, second: Tree, third: Tree) {
  require second.extends(first), third.extends(second)
  claim third.extends(first)
}

pub spec fn Tree.keeps_nodes_of(self, earlier: Tree) -> Bool {
  @nodes.size >= earlier.nodes.size and every index, was in earlier.nodes {
    @nodes[index].path == was.path
      and @nodes[index].kind == was.kind
      and @nodes[index].parent == was.parent
  }
}

pub fn Tree.child(self, folder: Id, name: Str) -> Id? {
  claim result == @entry(folder, name)

  @by_name.get((folder, name))
}

// Adds a name that the folder doesn't have yet.
pub fn Tree.add(edit self, folder: Id, name: Str, take kind: Kind, modified: Stamp) -> Id {
  require is_name(name)
  claim @entry(folder, name) == result
  claim if (old self).entry(folder, name) is none { @extends(old self) }
  claim Int(result) == old @nodes.size and @nodes.size == Int(result) + 1 and @is_named(result)
  claim if (old self).entry(folder, name) is none {
    every id: Id, _ in old @nodes { @is_named(id) == (old self).is_named(id) }
  }

  path = join(@nodes[folder].path, name)
  @nodes.push(Node { path, kind, modified, parent: folder })
  id = Id.at(@nodes, @nodes.size - 1)
  @nodes[folder].children.push(id)
  @by_name[(folder, name)] = id
  id
}

pub fn Tree.is_listed(self, folder: Id) -> Bool { @listed.has(folder) }

// Notes that all of a folder's names have been added.
pub fn Tree.mark_listed(edit self, folder: Id) {
  claim @extends(old self) and @is_listed(folder)

  _ = @listed.get_or_insert(folder, @nodes.size)
}

// Whether a node was in a folder when that was listed. One that's made later may be seen too.
pub spec fn Tree.lists(self, folder: Id, id: Id) -> Bool {
  @listed.get(folder) is some(count) and Int(id) < count and @nodes[id].parent == folder
}

pub fn Tree.mark_absent(edit self, folder: Id, name: Str) {
  if not @is_listed(folder) { @absent.add((folder, name)) }
}

// Whether a name may be on the disk although the tree lacks it, because nobody has looked.
pub fn Tree.is_unseen(self, folder: Id, name: Str) -> Bool {
  not (@is_listed(folder) or @by_name.has((folder, name)) or @absent.has((folder, name)))
}

pub fn Tree.identify(edit self, folder: Id, inode: Inode) {
  require Int(folder) < @nodes.size

  @inodes[folder] = inode
  @views.get_or_insert(inode, []).push(folder)
}

// Notes that a folder that a run has made is also seen as `view`. No disk has given it an inode.
pub fn Tree.add_view(edit self, folder: Id, view: Id) {
  claim if (old self).has_bind_mounts() { @has_bind_mounts() }

  inode = Inode { device: 0, number: Int(folder) }
  if not @inodes.has(folder) { @identify(folder, inode) }
  if not @inodes.has(view) { @identify(view, inode) }
}

// Returns the other places where a folder is mounted.
pub fn Tree.other_views(self, folder: Id) -> List<Id> {
  claim @has_bind_mounts() or result.is_empty()
  claim every view in result { Int(view) < @nodes.size }

  inode = @inodes.get(folder) else return []
  @views[inode].filter(view => view != folder)
}

// Returns the same name in the other views of a node's folder.
pub fn Tree.twins(self, id: Id) -> List<Id> {
  claim @has_bind_mounts() or result.is_empty()

  folder = @nodes[id].parent else return []
  @other_views(folder).filter_map(view => @child(view, @nodes[id].name()))
}

pub spec fn Tree.has_bind_mounts(self) -> Bool {
  any folder, inode in @inodes {
    @views.get(inode) is some(views) and any view in views { view != folder }
  }
}

pub fn Tree.set_modified(edit self, id: Id, modified: Stamp) { @nodes[id].modified = modified }

// Frees a node's name. The node stays, even among its parent's children, so that its Id is valid.
pub fn Tree.free_name(edit self, id: Id) {
  proved require @is_named(id)
  claim every other: Id, _ in @nodes {
    @is_named(other) == (other != id and (old self).is_named(other))
  }

  folder = @nodes[id].parent else panic("the root has no name")
  name = "{@nodes[id].name()}"
  _ = @by_name.swap_remove((folder, name))
  @mark_absent(folder, name)
}
