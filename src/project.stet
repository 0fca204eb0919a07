// Scans a project's files. Each file's text is dropped once it has been scanned, so memory grows
// with the number of different spellings, and not with the size of the project. No places are kept
// either. Once the clashes are known, the files are read again to find those.
import cores
import xxh
import ./clashes { Clash }
import ./name_list { Name }
import ./name_map { NameMap }
import ./nearness { FileSurvey, Located, Survey, Watchlist }
import ./sources { Listing, Source, Trouble }
import ./spellings { Spellings }

pub data ScannedFile { source: Source, checksum: u64 }

pub data Project { files: List<ScannedFile>, names: Spellings, troubles: List<Trouble> }

// Files that lie together share most of their names, so a core takes about this many bytes of them
// at once, and passes each name on once.
const batch_bytes = 1 << 20

data Batch { files: List<ScannedFile>, names: Spellings, troubles: List<Trouble> }

pub fn scan(listing: Listing) -> Project {
  empty = Project { files: [], names: Spellings.new(), troubles: listing.troubles }
  cores.fold(
    batch_ranges(listing.sources, batch_bytes),
    :in_order,
    empty,
    ((first, end)) => scan_batch(listing.sources[first..end]),
    (edit project, take batch) => {
      project.files.append(take batch.files)
      project.troubles.append(take batch.troubles)
      for position in 0..batch.names.count() {
        _ = project.names.add(batch.names.list.at(position))
      }
    },
  )
}

fn batch_ranges(sources: [Source], target_bytes: Size) -> List<(Size, Size)> {
  var ranges = List<(Size, Size)>(), first = 0, bytes = 0
  for index, source in sources {
    bytes += min(source.size, target_bytes)
    if bytes >= target_bytes or index + 1 == sources.size {
      ranges.push((first, index + 1))
      (first, bytes) = (index + 1, 0)
    }
  }

  ranges
}

fn scan_batch(sources: [Source]) -> Batch {
  var batch = Batch { files: [], names: Spellings.new(16384), troubles: [] }, map = NameMap.new()
  var starts = List<Size>.filled(name_map.most_in_stretch, 0)
  for source in sources {
    text = source.read() catch trouble {
      batch.troubles.push(trouble)
      continue
    }

    map.draw(text, source.language)
    for block in 0..map.block_count() by name_map.stretch_blocks {
      count = map.list_starts(block, edit starts)
      add_names(edit batch.names, text, map, starts[..count])
    }

    batch.files.push(ScannedFile { source, checksum: xxh.xxh64(text) })
  }

  batch
}

simd fn add_names(edit names: Spellings, text: [u8], map: NameMap, starts: [Size]) {
  for start in starts {
    _ = names.add(Name { run_on: text[start..], size: map.name_size(start) })
  }
}

// Returns the clashes with their places, nearest first.
pub fn Project.locate(self, clashes: [Clash]) -> List<Located> {
  if clashes.is_empty() { return [] }
  watchlist = Watchlist.new(@names.list, clashes)
  survey = cores.fold(
    List.filled_by(@files.size, index => index),
    :in_order,
    Survey.new(watchlist),
    index => survey_file(watchlist, index, @files[index]),
    (edit survey, take file) => survey.add(watchlist, file),
  )

  var located = survey.locate(watchlist, @files.map(file => file.source.folder[..]))
  nearness.rank(edit located)
  located
}

fn survey_file(watchlist: Watchlist, index: Size, file: ScannedFile) -> FileSurvey {
  text = file.source.read()
  if xxh.xxh64(text) != file.checksum {
    fail Trouble { name: file.source.name, reason: "it changed during the scan, so run this again" }
  }

  watchlist.survey(index, text, file.source.language)
}
