// What another program can do to the fake disk, for generated tests.
import file_details
import io
import ./fake_disk
import ./samples { Name }

pub trait Located { path(self) -> Path }

pub type Chore<P> =
  | append(P)
  | make_folder(P)
  | link(P, P)
  | rename(P, P)
  | remove(P)
  | lock(P)
  | unlock(P)

fn attempt<P: Located>(chore: Chore<P>) {
  match chore {
    :append(place) => io.open_to_write(place.path()).add(List.filled(512, u8(1)))
    :make_folder(place) => io.make_folders(place.path())
    :link(from, to) => file_details.make_hard_link(from.path(), to.path())
    :rename(from, to) => io.rename(from.path(), to.path())
    :remove(place) => io.remove_tree(place.path())
    :lock(place) => file_details.chmod(place.path(), 0)
    :unlock(place) => file_details.chmod(place.path(), 0o700)
  }
}

// A file or a folder, up to two levels below /home.
pub data Place { outer: Name?, name: Name }

pub Place is Located {
  fn path(self) -> Path {
    if @outer is some(outer) { "/home/{outer.text}/{@name.text}" } else { "/home/{@name.text}" }
  }
}

// It does nothing if the disk refuses.
pub fn perform(chore: Chore<Place>) {
  attempt(chore) catch io.Error { .. } {}
}

// The folder t has three folders, with room for two files in each.
pub type Folder = a | b | c
pub data Slot { folder: Folder, is_second: Bool }

pub Slot is Located {
  fn path(self) -> Path { "t/{@folder.name}/{Int(@is_second)}" }
}

// Gives each folder one file. Each has a size of its own, so the sizes tell which files a scan has.
pub fn fill_first_slots() {
  for i, folder in Folder.all { fake_disk.write("t/{folder.name}/0", 512 << i) }
}

// A chore that writes no file, and only changes which names it has.
pub type NameChange = Chore<Slot> where it is :link(_, _) | :rename(_, _) | :remove(_)

// It does nothing if a name is missing, or is in the way.
pub fn change_name(change: NameChange) {
  attempt(change) catch io.Error { reason: :missing | :exists, .. } {}
}
