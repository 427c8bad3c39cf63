// Colleagues are different users, and each has to be able to add to the ledger and fence the
// others. So the hidden folder's permissions follow the desk's and the story's, through the umask.
import file_details
import unix { Metadata, Process, ProcessControl }
import ./story { Story }

pub type Umask = Int where 0 <= it <= 0o777

const group_bits = 0o070
const other_bits = 0o007
const sticky = 0o1000
const set_group = 0o2000

data Access { mode: Int, group: Int }

// Opens new files to whoever may write in the desk's folder, and so could replace the story anyway.
// Closes them to whoever may not read the story. `own` is the user's umask, and decides the rest.
fn umask_for(desk: Access, story: Access?, own: Umask, own_group: Int) -> Umask {
  new_group = if (desk.mode & set_group) != 0 { desk.group } else { own_group }
  var mask = own
  if (desk.mode & sticky) == 0 {
    if (desk.mode & 0o020) != 0 and new_group == desk.group { mask &= ~group_bits }
    if (desk.mode & 0o002) != 0 { mask &= ~(group_bits | other_bits) }
  }

  if story is some(file) and (file.mode & 0o004) == 0 {
    mask |= other_bits
    if (file.mode & 0o040) == 0 or file.group != new_group { mask |= group_bits }
  }

  mask
}

fn access(metadata: Metadata) -> Access { Access { mode: metadata.mode, group: metadata.group } }

// Sets this process's umask for work on a story, and returns the user's own.
pub fn adopt(story: Story) -> Umask {
  desk = access(file_details.metadata_of(story.desk))
  file = file_details.metadata_in(story.desk, story.name).map(access)
  own = ProcessControl.umask(0o077)
  _ = ProcessControl.umask(umask_for(desk, file, own, Process.group()))
  own
}

pub fn with_umask<T: Owned>(mask: Umask, f: fn() -> T) -> T {
  before = ProcessControl.umask(mask)
  value = f()
  _ = ProcessControl.umask(before)
  value
}
