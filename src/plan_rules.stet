// The rules that `make` is proved to keep. None of this is built into the program.
part of plan

// No window is given more estimated copying than it can hold.
spec fn Plan.overfills_no_window(self) -> Bool {
  every window, outlook in @outlooks {
    schedule.load(@schedule.bookings, window) <= outlook.window.length.micros()
  }
}

// Each booking has its group's own time and size, and says truly whether the group is kept.
spec fn Plan.books_groups_in_full(self, agreement: Agreed) -> Bool {
  every booking in @schedule.bookings {
    @groups.get(booking.job) is some(group)
      and @outlooks.get(booking.window) is some(outlook)
      and booking.time == outlook.time_for(group)
      and booking.team_count == group.size
      and booking.is_kept == agreement.keeps_any(group)
  }
}

// No team is booked into a window on the strength of unknown hours.
spec fn Plan.books_only_known_windows(self, seen: History, min_weeks: Int) -> Bool {
  every booking in @schedule.bookings {
    @groups.get(booking.job) is some(group)
      and @outlooks.get(booking.window) is some(outlook)
      and every team in group {
        team < seen.teams.size
          and estimates.is_well_known(seen.teams[team], outlook.weeks, min_weeks)
      }
  }
}

// Each team that's yet to move is in one group, and one that has moved is in none.
spec fn Plan.groups_each_team_once(self, seen: History, agreement: Agreed) -> Bool {
  every team in 0..seen.teams.size {
    @groups.count(group => group.has(team)) == if agreement.moved.has(team) { 0 } else { 1 }
  }
}

// Regular partners are in the same group, while both are yet to move.
spec fn Plan.keeps_partners_together(self, terms: Terms) -> Bool {
  every group in @groups {
    every trade in @trades {
      if trade.days.size >= terms.trade_days
          and not terms.agreed.moved.has(trade.first)
          and not terms.agreed.moved.has(trade.second) {
        group.has(trade.first) == group.has(trade.second)
      }
    }
  }
}

// No team is booked against a keep or an avoid.
spec fn Plan.follows_keeps_and_avoids(self, agreement: Agreed, local: Zone) -> Bool {
  every booking in @schedule.bookings {
    @groups.get(booking.job) is some(group)
      and @outlooks.get(booking.window) is some(outlook)
      and agreement.allows(group, outlook.window, local)
  }
}

// No window has more teams than the limit.
spec fn Plan.keeps_to_limit(self, agreement: Agreed) -> Bool {
  every window in 0..@outlooks.size {
    if agreement.limit is some(most) { schedule.teams_in(@schedule.bookings, window) <= most }
  }
}

// Whether a window is known for a group, is allowed by the lines, and has room for it `beside`
// those bookings. The rules below all say when a group may be left out, in terms of this.
spec fn Plan.could_book(
  self,
  job: Int,
  window: Int,
  beside: [Booking],
  agreement: Agreed,
  local: Zone,
) -> Bool {
  @groups.get(job) is some(group)
    and @outlooks.get(window) is some(outlook)
    and outlook.is_known_for(group)
    and agreement.allows(group, outlook.window, local)
    and not schedule.crowd_out(
      beside,
      window,
      outlook.window.length.micros(),
      agreement.limit,
      outlook.time_for(group),
      group.size,
    )
}

// No group is left out while some window could take it.
spec fn Plan.misses_no_room(self, agreement: Agreed, local: Zone) -> Bool {
  every job in 0..@groups.size {
    every window in 0..@outlooks.size {
      @schedule.is_booked(job) or not @could_book(job, window, @schedule.bookings, agreement, local)
    }
  }
}

// Nor is one left out if it could have the place of a rival with no keep, and another window could
// take the rival.
spec fn Plan.misses_no_shift(self, agreement: Agreed, local: Zone) -> Bool {
  every job in 0..@groups.size {
    every at, rival in @schedule.bookings {
      every window in 0..@outlooks.size {
        if not rival.is_kept
            and window != rival.window
            and @could_book(job, rival.window, all_but(at, @schedule.bookings), agreement, local)
            and @could_book(rival.job, window, @schedule.bookings, agreement, local) {
          @schedule.is_booked(job)
        }
      }
    }
  }
}

spec fn all_but(at: Int, bookings: [Booking]) -> [Booking] {
  if 0 <= at < bookings.size { bookings[..at] + bookings[at + 1..] } else { bookings }
}

// If a kept group is left out, it wouldn't fit even if every group with no keep were left out too.
spec fn Plan.puts_kept_groups_first(self, agreement: Agreed, local: Zone) -> Bool {
  every job, group in @groups {
    every window in 0..@outlooks.size {
      if agreement.keeps_any(group)
          and @could_book(job, window, schedule.kept_of(@schedule.bookings), agreement, local) {
        @schedule.is_booked(job)
      }
    }
  }
}
