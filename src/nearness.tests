import ./batch { Scanner }
import ./clashes
import ./model
import ./rules { Rules }
import ./spellings { Spellings }

// These have names in place of positions.
data NamedMention { name: Text, place: Place }
data NamedClash { distance: Distance, mentions: List<NamedMention> }

// Each file is a folder and a text.
fn ranked(files: [(Text, Text)]) -> List<NamedClash> {
  rules = Rules.parse("")
  var tree = FolderTree.new(), all = Spellings.new(), surveyed = Survey.new()
  folder_of = files.map(file => u32(tree.add(file.0)))
  batch_size = each(1, 2, 6)
  for first in 0..files.size by batch_size {
    var scanner = Scanner.new(0)
    for file in first..min(first + batch_size, files.size) {
      scanner.scan(file, folder_of[file], files[file].1, :unknown, rules)
    }

    scanned = scanner.finish()
    surveyed.add(scanned, all.add_all(scanned.names), proof_only([]))
  }

  names = all.list
  locate(clashes.find(names, rules), surveyed, folder_of, tree).map(clash => NamedClash {
    distance: clash.distance,
    mentions: clash.mentions.map(each => NamedMention {
      name: names.text_at(each.spelling),
      place: each.place,
    }),
  })
}

fn outline(clash: NamedClash) -> Text {
  clash.mentions.map(each => "{each.name}@{each.place.file}:{each.place.line}").join(" ")
}

test "the nearest pair is found, and not just the first" {
  [clash] = ranked([("", "a_b\n\n\n\naB\n\n\nAb A_B\n\naB")]) else panic("there's one clash")
  expect clash.distance == :lines(2) and outline(clash) == "A_B@0:8 aB@0:10 a_b@0:1"
}

test "a clash within a file comes first, however far apart it is" {
  found = ranked([("/p", "a b"), ("/p/q/r", "B"), ("/p", "A c{"\n".repeat(500)}C")])
  expect found.map(clash => clash.distance) == [:lines(500), :folders(0), :folders(2)]
  expect found.map(clash => outline(clash)) == ["c@2:1 C@2:501", "a@0:1 A@2:1", "b@0:1 B@1:1"]
}

test "of pairs that are equally near, the earliest is given" {
  expect outline(ranked([("", "a\n\nA"), ("", "_a A a"), ("", "a A")])[0]) == "_a@1:1 A@1:1 a@0:1"
  expect outline(ranked([("/p", "a"), ("/p", "a"), ("/p", "A"), ("/p", "A")])[0]) == "a@0:1 A@2:1"
}

test "a pair can be far apart in a long file" {
  expect outline(ranked([("", "b"), ("", "a{" b\n".repeat(5_000)}A")])[0]) == "a@1:1 A@1:5001"
}

test "a folder isn't near another because their names start alike" {
  expect ranked([("/p/ab", "a"), ("/p/abc", "A")])[0].distance == :folders(2)
}

table Word | text: Str {
  small_a  | "a "
  upper_a  | "A "
  hidden_a | "_a "
  small_b  | "b "
  upper_b  | "B "
  newline  | "\n"
}

type Folder = List<Bool> where it.size <= 3
type Line = List<Word> where it.size <= 2
type Lines = List<Line> where it.size <= 3
type Files = List<(Folder, Lines)> where it.size <= 6

// Returns whether the two are in different files, and how far apart they are.
fn plain_distance(first: Place, second: Place, files: Files) -> (Bool, Int) {
  if first.file == second.file { return (false, (first.line - second.line).abs()) }
  (one, other) = (files[first.file].0, files[second.file].0)
  var shared = 0
  while shared < min(one.size, other.size) and one[shared] == other[shared] { shared += 1 }
  (true, one.size + other.size - 2 * shared)
}

test "locating the clashes agrees with trying every pair" (files: Files) {
  texts: List<(Text, Text)> = files.map(((folder, lines)) => {
    text = lines.map(line => line.map(word => word.text).join("")).join("\n")
    (folder.map(turn => "/{turn}").join(""), text)
  })

  var all = List<NamedMention>()
  for file, (_, text) in texts {
    for index, line in text.lines() {
      for name in line.words() {
        all.push(NamedMention { name, place: Place { file, line: index + 1 } })
      }
    }
  }

  found = ranked(texts)
  expect found.map(clash => clash.mentions.map(each => each.name).sorted()).sorted()
    == model.clashes(all.map(each => each.name), "")

  var distances = List<(Bool, Int)>()
  for clash in found {
    distance = plain_distance(clash.mentions[0].place, clash.mentions[1].place, files)
    distances.push(distance)
    expect clash.distance
      == if distance.0 { Distance.folders(distance.1) } else { :lines(distance.1) }
    expect clash.mentions.all(mention => all.has(mention))
    own = all.filter(each => clash.mentions.any(mention => mention.name == each.name))
    for one in own {
      for other in own.filter(each => each.name != one.name) {
        expect distance <= plain_distance(one.place, other.place, files)
      }
    }
  }

  expect distances.is_sorted()
}

test "clashes in every share are located, and ties stay in the order of their second spellings" {
  count = each(part_count - 1, part_count, 3 * part_count + 1)
  files: List<(Text, Text)> = [
    ("", List.filled_by(count, n => "n{n} ").join("")),
    ("", List.filled_by(count, n => "N{n} ").join("")),
  ]
  expect ranked(files).map(clash => outline(clash))
    == List.filled_by(count, n => "n{n}@0:1 N{n}@1:1")
}
