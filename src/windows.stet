// The outage windows that a final copy may use, as the user lists them.
import time
import zone { LocalTime, Zone }

pub data Window { start: Moment, length: Duration } where length > 0s

pub fn Window.end(self) -> Moment { @start + @length }

pub table Mistake | message: LogLine {
  malformed       | "expected a date, a time and a length, such as 2027-02-06 22:00 4h"
  skipped_time    | "the clocks skip that time"
  overlap         | "it overlaps an earlier window, and the same time can't be used twice"
}

pub data BadLine { number: Int, mistake: Mistake }

// Reads a window from each line, apart from blank ones and # comments, and sorts them by time.
pub fn parse(text: Str, local: Zone) -> List<Window> {
  // No moment is in two windows.
  claim if succeeds {
    every i in 1..result.size { result[i - 1].end() <= result[i].start }
  }

  var numbered = List<(Window, Int)>()
  for index, line in text.trim_prefix("\u{feff}").lines() {
    content = line.cut('#').0
    if content.is_blank() { continue }
    window = parse_window(content, local) catch mistake {
      fail BadLine { number: index + 1, mistake }
    }

    numbered.push((window, index + 1))
  }

  numbered.sort_by(((window, _)) => window.start)
  for i in 1..numbered.size {
    if numbered[i - 1].0.end() > numbered[i].0.start {
      fail BadLine { number: numbered[i].1, mistake: :overlap }
    }
  }

  numbered.map(((window, _)) => window)
}

fn parse_window(line: Str, local: Zone) -> Window {
  [day, time_of_day, duration] = line.words().list() else fail Mistake.malformed
  date = time.Date.parse(day) else fail Mistake.malformed
  clock_time = time.TimeOfDay.parse(time_of_day) else fail Mistake.malformed
  length = time.parse_duration(duration) else fail Mistake.malformed
  if length <= 0s { fail Mistake.malformed }

  match local.to_moment(LocalTime { date, time: clock_time }) {
    :unique(start) | :ambiguous(start, _) => Window { start, length }
    :skipped(_, _) => fail Mistake.skipped_time
  }
}
