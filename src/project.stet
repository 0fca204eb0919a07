// Scans a project's files. Each file's text is dropped once it has been scanned, so memory grows
// with the number of different spellings, and not with the size of the project. No places are kept
// either. Once the clashes are known, the files are read again to find those.
import cores
import xxh
import ./clashes { Clash }
import ./name_map
import ./nearness { FileSurvey, Located, Survey, Watchlist }
import ./sources { Listing, Source, Trouble }
import ./spellings { Spellings }

pub data ScannedFile { source: Source, checksum: u64 }

pub data Project { files: List<ScannedFile>, names: Spellings, troubles: List<Trouble> }

type Outcome = scanned(ScannedFile, Spellings) | left_out(Trouble)

pub fn scan(listing: Listing) -> Project {
  empty = Project { files: [], names: Spellings.new(), troubles: listing.troubles }
  cores.fold(
    listing.sources,
    :in_order,
    empty,
    source => scan_file(source),
    (edit project, take outcome) => {
      match take outcome {
        :scanned(file, names) => {
          project.files.push(file)
          for position in 0..names.count() { _ = project.names.add(names.at(position)) }
        }
        :left_out(trouble) => project.troubles.push(trouble)
      }
    },
  )
}

fn scan_file(source: Source) -> Outcome {
  text = source.read() catch trouble { return :left_out(trouble) }
  var names = Spellings.new()
  name_map.each_name(text, source.language, (name, _) => { _ = names.add(name) })
  :scanned(ScannedFile { source, checksum: xxh.xxh64(text) }, names)
}

// Returns the clashes with their places, nearest first.
pub fn Project.locate(self, clashes: [Clash]) -> List<Located> {
  if clashes.is_empty() { return [] }
  watchlist = Watchlist.new(clashes)
  survey = cores.fold(
    List.filled_by(@files.size, index => index),
    :in_order,
    Survey.new(watchlist),
    index => survey_file(watchlist, index, @files[index]),
    (edit survey, take file) => survey.add(watchlist, file),
  )

  var located = survey.locate(watchlist, @files.map(file => file.source.folder[..]))
  nearness.rank(edit located)
  located
}

fn survey_file(watchlist: Watchlist, index: Size, file: ScannedFile) -> FileSurvey {
  text = file.source.read()
  if xxh.xxh64(text) != file.checksum {
    fail Trouble { name: file.source.name, reason: "it changed during the scan, so run this again" }
  }

  watchlist.survey(index, text, file.source.language)
}
