import io
import system { FakeDisk }
import ./sources

with Fs, Disk, FileInfo, FileControl = FakeDisk.new()

test "a file that changes or goes after it's listed is taken as it is when it's read" {
  for name in ["a.c", "b.c", "c.c"] { io.save("./{name}", "x") }
  listing = sources.list(["."])
  io.save("a.c", each("y", "y  y", ""))
  io.remove("b.c")
  io.save("c.c", "z")
  scanned = scan(listing, Rules.parse(""), target_bytes: each(1, 100))
  expect scanned.troubles.map(trouble => trouble.name) == ["b.c"]
  expect List.filled_by(scanned.names.count(), at => scanned.names.text_at(at)).join("")
    == io.read_text("a.c").first_bytes(1) + "z"
}
