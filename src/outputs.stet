// Saves a report's two files. Neither is ever replaced, since two versions of a table can give away
// each other's hidden counts. A file that already has the right contents counts as saved, so that
// an interrupted run can be repeated.
import file_details
import io
import unicode
import ./report { Report }

pub type Refusal = taken(name: Text) | not_file(name: Text) | same_file

pub Refusal is Shown {
  fn text(self) -> LogLine {
    match self {
      :taken(name) => "{name} already exists with other contents, and won't be replaced"
      :not_file(name) => "{name} already exists, and isn't a regular file"
      :same_file => "the table and its explanation need separate files"
    }
  }
}

pub fn save(report: Report, table_file: Path, explanation_file: Path) {
  // The only file that others may read holds the public table, and comes after its explanation.
  claim before io.save_new(file, contents, _) {
    file == table_file
      and contents == report.public_table.bytes
      and save_explanation(explanation_file, report.explanation) returned _
  }

  // The explanation only goes to its own file, which was seen not to be the table's.
  claim before io.save_new_private(file, _, _) {
    file == explanation_file and io.is_within(table_file, explanation_file) returned false
  }

  // A run only succeeds once both files are there.
  claim if succeeds {
    save_explanation(explanation_file, report.explanation) returned _
      and (io.save_new(table_file, report.public_table.bytes, _) returned _
        or confirm_saved(table_file, report.public_table) returned _)
  }

  // The explanation is only removed from the table's place, and no table is saved without it.
  claim before io.remove(file, _) {
    file == explanation_file and io.is_same_file(table_file, explanation_file) returned true
  }

  claim if io.remove called { fails and io.save_new never called }

  // Permissions only change to shut others out of an explanation that has the right contents.
  claim before file_details.chmod(target, mode) {
    mode == 0o600
      and (io.save_new_private(explanation_file, report.explanation.bytes, _) returned _
        or confirm_saved(explanation_file, report.explanation) returned _)
      and any file_details.resolve_link(named) returned resolved {
        named == explanation_file and resolved == target
      }
  }

  // Only a regular file is read, since a pipe or a device may never end.
  claim before io.read(file, _) {
    any io.stat(path) returned found { path == file and found?.kind == :file }
  }

  claim never uses files except [
    files.read,
    io.save_new,
    io.save_new_private,
    io.sync,
    io.sync_parent,
    file_details.chmod,
    io.remove,
  ]

  // This resolves links and dots, even if neither file exists yet.
  if io.is_within(table_file, explanation_file) { fail Refusal.same_file }
  if differ_only_in_case(table_file, explanation_file) { fail Refusal.same_file }

  // Asking first keeps a refused run from leaving an explanation of some other table.
  if io.exists(table_file) { confirm_saved(table_file, report.public_table) }

  save_explanation(explanation_file, report.explanation)

  // Some names for one file, such as those of a folder that's mounted twice, only show once it
  // exists.
  if io.is_same_file(table_file, explanation_file) {
    io.remove(explanation_file)
    fail Refusal.same_file
  }

  io.save_new(table_file, report.public_table) catch io.Error { reason: :exists, .. } {
    confirm_saved(table_file, report.public_table)
  }
}

// True if the last names in which two paths differ would be one name on a disk that ignores case
// and how accents are encoded. What comes before those names may well lead to one folder.
fn differ_only_in_case(one: Path, other: Path) -> Bool {
  var ones = names_in(one), others = names_in(other)
  while ones.pop() is some(name) and others.pop() is some(other_name) {
    if name != other_name {
      return unicode.name_key(name) == unicode.name_key(other_name)
    }
  }

  false
}

fn names_in(path: Path) -> List<Text> {
  path.display().split('/').filter(name => name != "" and name != ".").map(name => "{name}")
}

fn save_explanation(file: Path, explanation: Str) {
  claim if succeeds {
    io.save_new_private(file, explanation.bytes, _) returned _
      or confirm_saved(file, explanation) returned _
  }

  // Only its owner can read it, or there has been a warning.
  claim if succeeds {
    Log.line called or any file_details.metadata(path, follows) returned found {
      path == file and follows and found is some(details) and (details.mode & 0o077) == 0
    }
  }

  io.save_new_private(file, explanation) catch io.Error { reason: :exists, .. } {
    confirm_saved(file, explanation)
  }

  // Even a new file isn't private on a disk that ignores permissions.
  is_done = make_private(file) catch _ { false }
  if not is_done {
    Log.line("figures: warning: can't make {file} private, so others may be able to read it")
  }
}

// Returns false if the disk took the change and ignored it.
fn make_private(file: Path) -> Bool {
  // The file was read through any link that the user named, and chmod wouldn't follow one.
  if not is_private(file) { file_details.chmod(file_details.resolve_link(file), 0o600) }
  io.sync(file)  // Otherwise a power cut could keep the table, and lose the new permissions.
  is_private(file)
}

fn is_private(file: Path) -> Bool {
  file_details.metadata(file, follow: true) is some(details) and (details.mode & 0o077) == 0
}

fn confirm_saved(file: Path, contents: Str) {
  claim if succeeds {
    any io.read(path, _) returned found { path == file and found == contents.bytes }
  }

  if io.stat(file)?.kind != :file { fail Refusal.not_file("{file}") }
  if io.read(file) != contents.bytes { fail Refusal.taken("{file}") }
  io.sync_parent(file)  // The run that saved it may have been killed before it got this far.
}
