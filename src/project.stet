// Scans a project's files. Each file's text is dropped once it has been scanned, so memory grows
// with the number of different spellings, and not with the size of the project.
import cores
import ./lexer
import ./sources { Listing, Source, Trouble }
import ./spellings { Spellings }

pub data Project { files: List<Source>, names: Spellings, troubles: List<Trouble> }

type Outcome = scanned(Source, Spellings) | left_out(Trouble)

pub fn scan(listing: Listing) -> Project {
  empty = Project { files: [], names: Spellings.new(), troubles: listing.troubles }
  cores.fold(
    listing.sources,
    :in_order,
    empty,
    source => scan_file(source),
    (edit project, take outcome) => {
      match take outcome {
        :scanned(source, names) => {
          project.files.push(source)
          for position in 0..names.count() { _ = project.names.add(names.at(position)) }
        }
        :left_out(trouble) => project.troubles.push(trouble)
      }
    },
  )
}

fn scan_file(source: Source) -> Outcome {
  text = source.read() catch trouble { return :left_out(trouble) }
  var names = Spellings.new()
  lexer.each_name(text, source.language, (name, _) => { _ = names.add(name) })
  :scanned(source, names)
}
