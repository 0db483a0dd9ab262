// How amounts, times and names are written in the reports.
import printf
import zone { Zone }
import ./leftover { Work }

pub fn size(bytes: i128) -> Text {
  printf.format_size(Int.of(bytes) else return "{bytes} B", :decimal)
}

pub fn work(amount: Work) -> Text {
  "{amount.files.with_noun("file", "files")}, {size(amount.bytes)}"
}

pub fn moment(local: Zone, at: Moment) -> Text { local.format("%a %Y-%m-%d %H:%M %Z", at) }

// Anyone who can name a file can put a new line or a terminal's commands in the name.
pub fn name(text: Str) -> Text {
  var shown = ""
  for char in text.chars {
    shown.push_char(if char.is_unsafe_to_print() { '\u{fffd}' } else { char })
  }

  shown
}

expect work(Work { files: 1, bytes: 1500 }) == "1 file, 1.5 kB"
expect name("a\n\u{1b}é") == "a\u{fffd}\u{fffd}é"
