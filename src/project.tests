import io
import system { FakeDisk }
import ./clashes
import ./nearness
import ./plain/samples
import ./sources

with Fs, Disk, FileInfo, FileControl = FakeDisk.new()

test "a file that changes or goes after it's listed is taken as it is when it's read" {
  for name in ["a.c", "b.c", "c.c"] { io.save("./{name}", "x") }
  listing = sources.list(["."])
  io.save("a.c", each("y", "y  y", ""))
  io.remove("b.c")
  io.save("c.c", "z")
  scanned = scan(listing, Rules.parse(""), target_bytes: each(1, 100))
  expect scanned.troubles.map(trouble => trouble.name) == ["b.c"]
  expect List.filled_by(scanned.names.count(), at => scanned.names.text_at(at)).join("")
    == io.read_text("a.c").first_bytes(1) + "z"
}

test "how the files are divided into batches changes nothing" (
  generated: [List<samples.Parts>; 5],
  chosen: List<samples.Rule>,
  target_bytes: u8,
) {
  io.make_folders("b")
  for index, path in ["a.c", "b/c.c", "b/d.c", "e.c", "f.c"] {
    Fs.files[path] = copy generated[index].map(parts => samples.spelled(parts)).join("\n").bytes
  }

  (listing, rules) = (sources.list(["."]), Rules.parse(samples.rules_text(chosen)))
  folder_of = listing.sources.map(source => source.folder)
  [whole, divided] = [batch_bytes, Int(target_bytes)].map(size => {
    scanned = scan(listing, rules, size)
    found = clashes.find_hashed(scanned.names, scanned.hashes, rules)
    expect found == clashes.find(scanned.names, rules)
    names = List.filled_by(scanned.names.count(), at => "{scanned.names.text_at(at)}")
    (names, nearness.locate(found, scanned.survey, folder_of, listing.tree))
  }) else panic("there are two sizes")

  expect whole == divided
}
