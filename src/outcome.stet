// How a command ends.
import ./messages { say }
import ./saving { SaveResult }
import ./story { Story }

pub table Outcome | exit_code: u8 {
  done            | 0
  failed          | 1
  turn_over       | 3
}

pub fn deletion_notice(story_name: Str) -> Text {
  "the hidden folder of {story_name} has been deleted, and this session with it. Keep your text elsewhere"
}

pub fn report_deletion(story_name: Str) -> Outcome {
  say(deletion_notice(story_name))
  :turn_over
}

// A deletion can make any step fail, and it's then the deletion that's reported.
pub fn unless_deleted<E>(story: Story, steps: fn() -> Outcome fails E) -> Outcome {
  steps() catch e {
    if not story.is_deleted() { fail e }
    report_deletion(story.name)
  }
}

pub fn report_save(story: Story, saved: SaveResult) -> Outcome {
  if saved is not :saved and story.is_deleted() { return report_deletion(story.name) }
  match saved {
    :saved => {
      say("saved {story.name}")
      :done
    }
    :unchanged => {
      say("nothing new to save")
      :done
    }
    :only_typed => {
      say("nothing new to save: the draft that you started from was only typed, so write it first")
      :done
    }
    :only_resumed => {
      say("nothing new to save: the draft that you started from was resumed, so write it first")
      :done
    }
    :turn_over => {
      say("not saved: {story.name} has been handed over. Your draft is kept for review")
      :turn_over
    }
    :story_changed => {
      say("not saved: another program has changed {story.name}. Your draft is kept for review")
      :failed
    }
    :being_written => {
      say("not saved: your draft is still being written, or a program has it open for writing")
      :failed
    }
    :blank => {
      say("not saved: your draft is empty, or only white space")
      :failed
    }
  }
}
