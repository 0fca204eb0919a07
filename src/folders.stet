// The folders that files are in, and all those above them. A folder is known by its position.

pub const root = 0

data Folder { parent: Size, depth: Size }

pub type FolderTree { folders: List<Folder>, by_path: Map<Text, Size> }

pub fn FolderTree.new() -> FolderTree {
  FolderTree { folders: [Folder { parent: root, depth: 0 }], by_path: Map() }
}

// `path` is absolute, with no slash at the end, so the root's is empty.
pub fn FolderTree.add(edit self, path: Str) -> Size {
  (above, some(_)) = path.cut_last('/') else return root
  if @by_path.get(path) is some(folder) { return folder }
  parent = @add(above)
  @by_path[path] = @folders.size
  @folders.push(Folder { parent, depth: @depth(parent) + 1 })
  @folders.size - 1
}

// Saves memory, once no more folders will be added.
pub fn FolderTree.forget_paths(edit self) { @by_path = Map() }

pub fn FolderTree.count(self) -> Size { @folders.size }

pub fn FolderTree.parent(self, folder: Size) -> Size { @folders[folder].parent }

pub fn FolderTree.depth(self, folder: Size) -> Size { @folders[folder].depth }
