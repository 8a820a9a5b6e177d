// Replaces index.txt without losing anything that he has written in it.
import file_changes
import io

pub type IndexFile {
  // What index.txt can hold and need no copy: the program's own text, or an edit that has one.
  known: List<u8>,
  // What this run last tried to put in the spare file.
  staged: Text = "",
  // The names of the copies that this run has made, in order.
  pub readonly copies: List<Text> = [],
}

// `untouched` is the text that the program last wrote there.
pub fn IndexFile.new(untouched: Str) -> IndexFile { IndexFile { known: copy untouched.bytes } }

pub fn IndexFile.replace(edit self, folder: Path, text: Str) {
  path: Path = "{folder}/index.txt"
  spare: Path = "{folder}/.index.spare"
  @clear_spare(folder, spare, text)

  found = file_changes.snapshot(path)
  if found.bytes is some(edited) and edited != @known {
    name = free_name(folder)
    io.save_new("{folder}/{name}", edited)
    @copies.push(name)
    @known = edited
  }

  // He may save again at any moment, so the old file is swapped out and looked at once more. It's
  // the move that syncs the new one.
  @staged = text
  io.stage(path, text, at: spare, durable: false)
  if found.bytes is none {
    io.rename_new(spare, path)
  } else if not io.swap(spare, path) {
    found.replace_if_unchanged(path, text)  // This disk can't swap.
  }

  @clear_spare(folder, spare, text)
  @known = copy text.bytes
}

// The spare file is an index that was swapped out, or a new one that a crash or a failure left,
// perhaps cut short. A description may have reworded today's text since then.
fn IndexFile.clear_spare(edit self, folder: Path, spare: Path, text: Str) {
  may_change = io.is_open_for_writing(spare) == true
  left = io.read(spare) catch io.Error { reason: :missing, .. } { return }
  is_ours = left == @known or text.bytes.starts_with(left) or @staged.bytes.starts_with(left)
  if is_ours and not may_change { return io.remove(spare, durable: false) }

  name = free_name(folder)
  io.rename_new(spare, "{folder}/{name}")
  @copies.push(name)
}

fn free_name(folder: Path) -> Text {
  var number = 1
  loop {
    name = "index-edited-{number}.txt"
    if io.stat_no_follow("{folder}/{name}") is none { return name }
    number += 1
  }
}
