import file_details
import system { FakeDisk }

with Fs, Disk, FileInfo, FileControl = FakeDisk.new()

// The program wrote "one", and he has since saved `edited`.
fn edited_to(edited: [u8]) -> IndexFile {
  io.make_folders("gran")
  io.save("gran/index.txt", edited)
  IndexFile("one")
}

test "a copy has the very bytes, and takes the first free number, on any disk" {
  Fs.supports_swaps = each(true, false)
  edited = concat(["one\r\n", [u8(0xff), 0]])
  var file = edited_to(edited)
  io.save("gran/index-edited-1.txt", "first")
  io.make_folders("gran/index-edited-2.txt")
  io.save("gran/index-edited-4.txt", "fourth")
  file.replace("gran", "one two")
  file.replace("gran", "one two three")
  expect file.copies == ["index-edited-3.txt"] and io.read("gran/index-edited-3.txt") == edited
  expect io.read_text("gran/index-edited-1.txt") == "first"
  expect io.read_text("gran/index-edited-4.txt") == "fourth"
  expect io.read_text("gran/index.txt") == "one two three" and io.list_names("gran").size == 5
}

test "an index that's open for writing waits, and retrying makes no more copies" {
  var file = edited_to("one, and")
  writer = io.open_to_write("gran/index.txt")
  for text in ["one two", "one two", "one two three"] {
    expect file.replace("gran", text) fails io.Error { reason: :busy, .. }
  }

  expect file.copies == ["index-edited-1.txt"]
  writer.add(" a note")
  writer.close()
  file.replace("gran", "one two three")
  expect file.copies.size == 2 and io.read_text("gran/index-edited-2.txt") == "one, and a note"
}

test "an edit that was swapped out just before a crash is kept by the next run" {
  var file = edited_to("one")
  io.save("gran/.index.spare", "a late note")
  file.replace("gran", "one")
  expect file.copies == ["index-edited-1.txt"]
  expect io.read_text("gran/index-edited-1.txt") == "a late note"
}

test "a power cut at any step leaves the edit in the index or in its copy" {
  var file = edited_to("a note")
  changes = each(0..=20)
  Disk.power_loss_after = changes
  file.replace("gran", "one two") catch _ { expect changes < 20 }
  Disk.restart(each(0..10))
  found = io.read_text("gran/index.txt")
  expect found == "a note"
    or (found == "one two" and io.read_text("gran/index-edited-1.txt") == "a note")
}

test "a read-only index is copied and replaced like any other" {
  var file = edited_to("a note")
  file_details.set_metadata(io.Folder.open_to_edit("gran"), "index.txt", mode: 0o444)
  for text in ["one two", "one two three"] { file.replace("gran", text) }
  expect file.copies.size == 1 and io.read_text("gran/index.txt") == "one two three"
}

test "rewording a line while saves are failing makes no copy" {
  var file = edited_to("one")
  writer = io.open_to_write("gran/index.txt")
  expect file.replace("gran", "one (untitled)") fails io.Error { reason: :busy, .. }
  writer.close()
  file.replace("gran", "one flood")
  expect file.copies.is_empty() and io.list_names("gran") == ["index.txt"]
}
