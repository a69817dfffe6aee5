// An empty `--out` folder is replaced by a new one, so that all the files appear at once. This
// gives the new one its group and its setgid bit, which file_trees has no option for.
part of main

const setgid_bit = 0o2000

// A folder's group, and whether what's made in the folder gets that group too.
data Sharing { group: Int, is_setgid: Bool }

fn sharing_of(folder: Metadata) -> Sharing {
  Sharing { group: folder.group, is_setgid: folder.mode & setgid_bit != 0 }
}

data GroupNotKept {}

GroupNotKept is Shown {
  fn text(self) -> LogLine {
    "its group and setgid bit can't be kept, so name a new folder inside it"
  }
}

// This is called while `out` is being saved, and before any file is added, so that each file gets
// the group that it would have in the old folder.
fn keep_group(out: Path) {
  claim never uses files except [
    files.read,
    FileInfo.open_parent,
    open_in,
    file_details.set_metadata,
  ]

  replaced = file_details.metadata(out, follow: false) else return
  wanted = sharing_of(replaced)
  :ok(parent) = FileInfo.open_parent(out, :manage) else fail GroupNotKept {}
  if is_kept_anyway(wanted, parent) { return }

  for draft in unfinished_folders(parent, out, replaced.user) { set_sharing(draft, wanted) }
}

// On any system, a new folder gets either this user's group or its parent's.
fn is_kept_anyway(wanted: Sharing, parent: OpenFile) -> Bool {
  ordinary = Sharing { group: Process.group(), is_setgid: false }
  wanted == ordinary and sharing_of(file_details.metadata_of(parent)) == ordinary
}

// Opens the folder that will become `out`, which is still empty. So may be some that a killed build
// left, which can't be told from it, so this returns those too.
fn unfinished_folders(parent: OpenFile, out: Path, owner: Int) -> List<OpenFile> {
  // `stet doc file_trees.save_tree_with` names the folder that holds the unfinished one.
  name = out.name() else fail GroupNotKept {}
  stage = open_in(parent, concat([".partial-tree-of-", name.bytes]))
  drafts = empty_folders(stage, owner)
  if drafts.is_empty() { fail GroupNotKept {} }
  drafts
}

// Opens the owner's empty folders, at any depth.
fn empty_folders(take folder: OpenFile, owner: Int) -> List<OpenFile> {
  :ok(entries) = FileInfo.read_folder(folder) else fail GroupNotKept {}
  if entries.is_empty() { return [folder] }

  var found = List<OpenFile>()
  for entry in entries {
    :ok(details) = FileInfo.stat(folder.entry(entry.name), false) else fail GroupNotKept {}
    if details.kind is :folder and details.user == owner {
      found.append(empty_folders(open_in(folder, entry.name), owner))
    }
  }

  found
}

fn set_sharing(folder: OpenFile, wanted: Sharing) {
  before = file_details.metadata_of(folder)
  if sharing_of(before) == wanted { return }

  mode = if wanted.is_setgid { before.mode | setgid_bit } else { before.mode & ~setgid_bit }
  file_details.set_metadata(folder, mode: mode, group: wanted.group) catch e {
    if e.reason is not :denied | :unsupported | :invalid { fail e }
  }

  // A system may also ignore either change, without failing.
  if sharing_of(file_details.metadata_of(folder)) != wanted { fail GroupNotKept {} }
}

// The handle can't be used to write a file's contents.
fn open_in(folder: OpenFile, name: [u8]) -> OpenFile {
  :ok(opened) = Disk.open(folder.entry(name), :manage, :private) else fail GroupNotKept {}
  opened
}

// file_trees won't replace another user's folder, even an empty one, and says only that it exists.
// That would puzzle someone who was given an empty shared folder, so this fails with the advice
// that they'd get if it were their own. It returns if `refusal` has any other cause.
fn fail_if_owned_by_another(out: Path, refusal: error.Error) {
  if refusal.code == "exists" and is_empty_folder_of_another_user(out) { fail GroupNotKept {} }
}

fn is_empty_folder_of_another_user(out: Path) -> Bool {
  file_details.metadata(out, follow: false) is some(found)
    and found.kind is :folder
    and found.user != Process.user()
    and io.list_names(out).is_empty()
}
