expect parse_night_time("20:30") == 1230 and parse_night_time("5:00") == 1740
expect parse_night_time("12:00") == 720 and parse_night_time("00:00") == 1440
expect parse_night_time(each("", "20", "24:00", "20:60", "20:5", "-1:00", "20:00:00")) is none
expect clock_text(1740) == "05:00" and clock_text(-1) == "23:59"
expect date_text(0) == "1970-01-01"

// Nights of 10, 6 and 8 hours.
const schedule = [
  Hours { nights: Span { first: -2, last: 0 }, dusk: 1200, dawn: 1800 },
  Hours { nights: Span { first: 1, last: 2 }, dusk: 1320, dawn: 1680 },
  Hours { nights: Span { first: 3, last: 5 }, dusk: 1260, dawn: 1740 },
]

fn slot_by_trying_each_minute(nights: Span, ready: Int, minutes: Int) -> Slot? {
  for night in nights.first..=nights.last {
    hours =
      schedule.first_where(hours => hours.nights.first <= night <= hours.nights.last) else continue
    for start in night * 1440 + hours.dusk..=night * 1440 + hours.dawn - minutes {
      if start >= ready { return Slot { night, start, end: start + minutes } }
    }
  }

  none
}

test "the first slot is the one that trying each minute finds" {
  nights = Span { first: each(-3, 0, 2), last: each(-1, 2, 9) }
  minutes = each(1, 360, 361, 480, 600, 601)
  for ready in [-9000, -240, -239, 1200, 1201, 1799, 1800, 2760, 2761, 9000] {
    expect first_slot(schedule, nights, ready, minutes)
      == slot_by_trying_each_minute(nights, ready, minutes)
  }
}
