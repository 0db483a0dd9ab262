// How amounts, times and names are written in the reports.
import printf
import zone { Zone }
import ./leftover { Work }

pub fn size(bytes: i128) -> Text {
  printf.format_size(Int.of(bytes) else return "{bytes} B", :decimal)
}

pub fn work(amount: Work) -> Text {
  "{amount.files.with_noun("file", "files")}, {size(amount.bytes)}"
}

// Writes microseconds as in 2h 5m, rounded up to the second.
pub fn time(micros: i128) -> Text {
  seconds = (micros + 999_999) / 1_000_000
  parts = [(seconds / 3600, "h"), (seconds / 60 % 60, "m"), (seconds % 60, "s")]
  if seconds == 0 { return "0s" }
  parts.filter(((count, _)) => count > 0).map(((count, unit)) => "{count}{unit}").join(" ")
}

pub fn moment(local: Zone, at: Moment) -> Text { local.format("%a %Y-%m-%d %H:%M %Z", at) }

// Anyone who can name a file can put a new line or a terminal's commands in the name.
pub fn name(text: Str) -> Text {
  var shown = ""
  for char in text.chars {
    shown.push_char(if char.is_unsafe_to_print() { '\u{fffd}' } else { char })
  }

  shown
}

expect work(Work { files: 1, bytes: 1500 }) == "1 file, 1.5 kB"
expect name("a\n\u{1b}é") == "a\u{fffd}\u{fffd}é"
expect [time(0), time(1), time(7_500_000_000)] == ["0s", "1s", "2h 5m"]
