// Helpers that build trees on a fake disk. Their paths are relative to the working folder, /here.
import file_details
import io
import system { FileTime }
import time
import unix { FileControl }

// Reads a time such as "2027-01-07 12:00", in UTC.
pub fn at(text: Str) -> Moment {
  time.parse("{text.replace(" ", "T")}:00Z") else panic("not a time: {text}")
}

fn here() -> io.Folder { io.Folder.open_to_edit(".") }

// Makes the folder that holds `path`, and returns it with the last name.
fn make_parent(path: Str) -> (io.Folder, Text) {
  (parent, some(name)) = path.cut_last('/') else return (here(), path)
  make_folder(parent)
  (here().subfolder(parent), name)
}

pub fn make_folder(path: Str) { here().make_folders(path) }

pub fn make_file(path: Str, bytes: Size = 1) {
  (folder, name) = make_parent(path)
  folder.save(name, "x".repeat(bytes))
}

pub fn make_link(path: Str, target: Str) {
  (folder, name) = make_parent(path)
  expect FileControl.any_link_in(target, folder.handle, name) is :done
}

pub fn set_modified(path: Str, when: Str) {
  file_details.set_metadata(here(), path, modified: FileTime.of(at(when)))
}
