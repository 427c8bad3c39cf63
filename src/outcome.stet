// How a command ends.
import ./draft { SaveResult }
import ./messages { say }

pub table Outcome | exit_code: u8 {
  done            | 0
  failed          | 1
  turn_over       | 3
}

pub fn report_save(story_name: Str, saved: SaveResult) -> Outcome {
  match saved {
    :saved => {
      say("saved {story_name}")
      :done
    }
    :unchanged => {
      say("nothing new to save")
      :done
    }
    :turn_over => {
      say("not saved: {story_name} has been handed over. Your draft is kept for review")
      :turn_over
    }
    :story_changed => {
      say("not saved: another program has changed {story_name}. Your draft is kept for review")
      :failed
    }
    :being_written => {
      say("not saved: your draft is still being written, or a program has it open for writing")
      :failed
    }
    :blank => {
      say("not saved: your draft is empty, or only white space")
      :failed
    }
  }
}
