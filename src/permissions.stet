// Colleagues are different users, and each has to be able to add to the ledger and fence the
// others. So the hidden folder's permissions follow the desk's, through the umask. Only a turn's
// own folder follows the story's too, since the rest outlasts any change to those.
import file_details
import io
import unix { Metadata, Process, ProcessControl }
import ./story { Story }

pub type Umask = Int where 0 <= it <= 0o777

const group_bits = 0o070
const other_bits = 0o007
const sticky = 0o1000
const set_group = 0o2000

data Access { mode: Int, group: Int }

// Opens new files to whoever may write in the desk's folder, and so could replace the story anyway.
// `own` is the user's umask, and decides the rest.
fn umask_for(desk: Access, own: Umask, own_group: Int) -> Umask {
  var mask = own
  if (desk.mode & sticky) == 0 {
    if (desk.mode & 0o020) != 0 and new_group(desk, own_group) == desk.group { mask &= ~group_bits }
    if (desk.mode & 0o002) != 0 { mask &= ~(group_bits | other_bits) }
  }

  mask
}

// A mode for a new folder that closes it to whoever may not read the story.
fn mode_for_readers(desk: Access, story: Access?, own_group: Int) -> Int {
  file = story else return 0o777
  if (file.mode & 0o004) != 0 { return 0o777 }
  if (file.mode & 0o040) != 0 and file.group == new_group(desk, own_group) { 0o770 } else { 0o700 }
}

fn new_group(desk: Access, own_group: Int) -> Int {
  if (desk.mode & set_group) != 0 { desk.group } else { own_group }
}

fn access(metadata: Metadata) -> Access { Access { mode: metadata.mode, group: metadata.group } }

fn desk_access(desk: io.Folder) -> Access { access(file_details.metadata_of(desk)) }

// Sets this process's umask for work in the desk's folder, and returns the user's own.
pub fn adopt(folder: io.Folder) -> Umask {
  desk = desk_access(folder)
  own = ProcessControl.umask(0o077)
  _ = ProcessControl.umask(umask_for(desk, own, Process.group()))
  own
}

// The mode for a turn's folder, which has every copy of the story's text.
pub fn turn_mode(story: Story) -> Int {
  file = file_details.metadata_in(story.desk, story.name).map(access)
  mode_for_readers(desk_access(story.desk), file, Process.group())
}

pub fn with_umask<T: Owned>(mask: Umask, f: fn() -> T) -> T {
  before = ProcessControl.umask(mask)
  value = f()
  _ = ProcessControl.umask(before)
  value
}
