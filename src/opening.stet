// What a turn starts from, and what its user is told about that. It uses no ports.
import ./carry { Carried }
import ./caveats { Caveat }
import ./repeats { LeftOut }
import ./roster { Parked, Turn }

// How a turn begins. Without a `text`, it starts from the story. `news` is for its user.
pub data Opening {
  text: List<u8>? = none,
  caveats: List<Caveat> = [],
  parks: Parked? = none,
  resumes: List<Turn> = [],
  left_out: List<LeftOut> = [],
  news: List<Text> = [],
}

const check_ending = "check how it ends, since it may be only partly written"

// An ordinary opening, in which nothing is parked or resumed.
pub fn Opening.of(take carried: Carried) -> Opening {
  match take carried {
    :nothing => Opening {}
    :unsaved(text, caveats) => {
      var news: List<Text> = ["you are starting from a draft that hasn't been saved"]
      if caveats.has(:unchecked) { news.push(check_ending) }
      Opening { text, caveats, news }
    }
    :left_behind(why) => Opening {
      news: ["the last draft is kept for review, and isn't carried along: {why}"],
    }
  }
}

pub fn Opening.text_or(self, current: [u8]) -> [u8] {
  if @text is some(unsaved) { unsaved } else { current }
}

pub fn Opening.parking(take parks: Parked) -> Opening {
  Opening { parks, news: ["{parks.title()} is parked, and you are starting from the saved story"] }
}

pub fn Opening.leave_parked(edit self, parked: Parked, why: Str) {
  @news.push("{parked.title()} stays parked: {why}")
}

// `merged` is the opening's text with that draft merged into it.
pub fn Opening.resume(edit self, parked: Parked, take merged: List<u8>) {
  @text = merged
  @resumes.push(parked.turn)
  @news.push("you are resuming {parked.title()}, which hasn't been saved")

  // Writing the result is all that's needed, even if what it was merged into was only typed.
  @caveats.retain(caveat => caveat is not :unwritten)
  @caveats.push_unique(:resumed)
  if parked.is_unchecked {
    @caveats.push_unique(:unchecked)
    @news.push(check_ending)
  }
}

// `count` covers new paragraphs as well as the repeats.
pub fn Opening.report_left_out(edit self, count: Int, take repeats: List<LeftOut>) {
  @left_out = repeats
  @news.push(left_out_notice(count))
}

table left_out_notice(count: Int) -> Text {
  0    => "0 paragraphs were left out"
  1    => "1 paragraph was left out, and is kept for review"
  else => "{count} paragraphs were left out, and are kept for review"
}
