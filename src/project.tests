import io
import system { FakeDisk }
import ./clashes
import ./rules { Rules }
import ./sources

with Fs, Disk, FileInfo, FileControl = FakeDisk.new()

test "a file that changes or goes between the two readings stops the run" {
  io.save("a.c", "x X")
  scanned = scan(sources.list(["a.c"]))
  found = clashes.find(scanned.names.list, Rules.parse(""))
  expect scanned.locate(found).size == 1

  if each(true, false) { io.save("a.c", "x Y") } else { io.remove("a.c") }
  expect scanned.locate(found) fails Trouble { name: "a.c", .. }
}
