// A copying speed, as it's written on the command line.
import settings

pub data Speed { bytes_per_second: Int } where bytes_per_second > 0

pub Speed is Shown {
  fn text(self) -> Text { "{@bytes_per_second}B/s" }
}

pub Speed is FromText {
  misfit = "must be a number of bytes a second, such as 40MB/s"

  fn read(text: Str) -> Speed? {
    amount = text.trim_suffix("/s")

    // Networks are rated in bits, and taking 100Mb for bytes would overfill a window eight times.
    if amount.ends_with("b") { return none }

    bytes = try settings.SizeBase.decimal.parse_size(amount)
    if bytes > 0 { Speed { bytes_per_second: bytes } } else { none }
  }
}

expect Speed.read(each("40MB/s", "40M", "40000000")) == Speed { bytes_per_second: 40_000_000 }
expect Speed.read(each("100Mb/s", "100Mbps", "100Mbit/s", "0", "-1M", "fast")) is none
