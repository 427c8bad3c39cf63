const news = 50
const own_group = 1000

fn mask_in(desk_mode: Int, story_mode: Int?, own: Umask, story_group: Int = news) -> Umask {
  story = story_mode.map(mode => Access { mode, group: story_group })
  umask_for(Access { mode: desk_mode, group: news }, story, own, own_group)
}

test "a shared desk's group may take over, whatever the holder's umask" {
  expect mask_in(0o2775, 0o644, 0o022) == 0o002
  expect mask_in(0o2770, none, 0o077) == 0o007
  expect mask_in(0o777, 0o644, 0o022) == 0
}

test "nothing is opened up in a private folder, a sticky one, or for the wrong group" {
  expect mask_in(each(0o755, 0o1777, 0o775), 0o644, 0o027) == 0o027
}

test "drafts are closed to those who can't read the story" {
  expect mask_in(0o2777, 0o600, 0) == 0o077
  expect mask_in(0o2777, 0o640, 0) == 0o007
  expect mask_in(0o2777, 0o640, 0, story_group: 51) == 0o077
}
