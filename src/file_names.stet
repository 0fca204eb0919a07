// The paths of files, as the user knows them. Files that come together share their folder's part.
import ./name_list { Name, NameList }

// A file's path is a prefix, which is empty or ends with a slash, and then its own name.
pub type FileNames {
  prefixes: NameList = NameList.new(),
  own_names: NameList = NameList.new(),
  prefix_of: List<u32> = [],
}

pub fn FileNames.of(paths: [Str]) -> FileNames {
  var names = FileNames {}
  for path in paths { names.push("", path) }
  names
}

pub fn FileNames.push(edit self, prefix: Str, own_name: Str) {
  count = @prefixes.count()
  if count == 0 or @prefixes.at(count - 1).bytes() != prefix.bytes {
    @prefixes.push(Name.of(prefix))
  }

  @prefix_of.push(u32(@prefixes.count() - 1))
  @own_names.push(Name.of(own_name))
}

pub fn FileNames.at(self, file: Size) -> Text {
  var path = ""
  @add_to(edit path, file)
  path
}

pub fn FileNames.add_to(self, edit text: Text, file: Size) {
  text.add(@prefixes.text_at(@prefix_of[file]))
  text.add(@own_names.text_at(file))
}
