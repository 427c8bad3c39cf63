const news = 50
const own_group = 1000

fn desk_with(mode: Int) -> Access { Access { mode, group: news } }

fn mask_in(desk_mode: Int, own: Umask) -> Umask { umask_for(desk_with(desk_mode), own, own_group) }

fn mode_of_turn(story_mode: Int?, story_group: Int = news) -> Int {
  story = story_mode.map(mode => Access { mode, group: story_group })
  mode_for_readers(desk_with(0o2777), story, own_group)
}

test "a shared desk's group may take over, whatever the holder's umask" {
  expect mask_in(0o2775, 0o022) == 0o002
  expect mask_in(0o2770, 0o077) == 0o007
  expect mask_in(0o777, 0o022) == 0
  expect mode_of_turn(0o644) == 0o777 and mode_of_turn(none) == 0o777
}

test "nothing is opened up in a private folder, a sticky one, or for the wrong group" {
  expect mask_in(each(0o755, 0o1777, 0o775), 0o027) == 0o027
}

test "drafts are closed to those who can't read the story" {
  expect mode_of_turn(0o600) == 0o700
  expect mode_of_turn(0o640) == 0o770
  expect mode_of_turn(0o640, story_group: 51) == 0o700
}
