// The plain way to find a project's clashes and their places: list every mention of every name.
import ../syntax { Language }
import ./plain_lexer
import ./plain_speech { Rules }

// `folder` is absolute, with no slash at the end.
pub data File { name: Text, folder: Text, text: Text }

pub data Mention { name: Text, file: Size, line: Size }

// The first two mentions are the nearest pair.
pub data Located { is_across_files: Bool, gap: Int, mentions: List<Mention> }

pub fn mentions_in(files: [File]) -> List<Mention> {
  var mentions = List<Mention>()
  for index, file in files {
    var line = 1, counted = 0
    plain_lexer.each_name(file.text, Language.of_file(file.name), (name, at) => {
      line += file.text[counted..at].count("\n")
      counted = at
      mentions.push(Mention { name, file: index, line })
    })
  }

  mentions
}

// `names` are all different. The clashes are in the order of their second spellings.
pub fn clashes(names: [Text], rules: Rules) -> List<List<Text>> {
  var firsts = Map<Text, Text>(), by_sound = Map<Text, List<Text>>()
  for name in names {
    sound = plain_speech.text(name, rules)
    first = copy firsts.get_or_insert(sound, name)
    if first != name { by_sound.get_or_insert(sound, [first]).push(name) }
  }

  by_sound.values()
}

pub fn rank(found: [List<Text>], mentions: [Mention], files: [File]) -> List<Located> {
  found
    .map(clash => locate(clash, mentions.filter(mention => clash.has(mention.name)), files))
    .sorted_by(
      each => (each.is_across_files, each.gap, each.mentions[0].file, each.mentions[0].line)
    )
}

fn locate(clash: [Text], mentions: [Mention], files: [File]) -> Located {
  var pairs = List<Located>()
  for at in 1..mentions.size {
    (one, other) = (mentions[at - 1], mentions[at])
    if one.file == other.file and one.name != other.name {
      pairs.push(Located {
        is_across_files: false,
        gap: other.line - one.line,
        mentions: [one, other],
      })
    }
  }

  if pairs.is_empty() { pairs = pairs_across_files(mentions, files) }
  var nearest = pairs.min_by(pair => pair.gap) else panic("a clash has two spellings")
  for name in clash {
    if nearest.mentions.any(mention => mention.name == name) { continue }
    nearest.mentions.push(mentions.first_where(each => each.name == name) else panic("it's there"))
  }

  nearest
}

// Each mention climbs from its folder to the root, the shallowest first.
fn pairs_across_files(mentions: [Mention], files: [File]) -> List<Located> {
  var first_to_reach = Map<Str, (Mention, Size)>(), pairs = List<Located>()
  for mention in mentions.sorted_by(each => files[each.file].folder.count("/")) {
    var folder = files[mention.file].folder[..], steps = 0
    loop {
      (other, other_steps) = first_to_reach.get_or_insert(folder, (mention, steps))
      if other.name != mention.name {
        pairs.push(Located {
          is_across_files: true,
          gap: other_steps + steps,
          mentions: [other, mention],
        })
      }

      (parent, some(_)) = folder.cut_last('/') else break
      folder = parent
      steps += 1
    }
  }

  pairs
}
