// Lets tests write marks as a clerk types them.
import ./scrap { Mark }

pub fn marks_of(typed: Str) -> List<Mark> {
  var marks = List<Mark>()
  for key in typed.bytes {
    if key == '~' and marks.pop() is some(:certain(seen)) {
      marks.push(:doubtful(seen))
    } else {
      marks.push(if key == '?' { :unreadable } else if key == '*' { :gap } else { :certain(key) })
    }
  }

  marks
}
