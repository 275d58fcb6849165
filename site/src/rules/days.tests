import ./helpers { central, march, monday_morning, revised, sound_request }

fn days_from(first: Int, count: Int) -> Days {
  var days = Days()
  for day in first..first + count {
    days.put(
      saved.started(DayId { date: march(day), serial: day }, monday_morning, sound_request())
    )
  }

  days
}

fn dates(days: Days) -> List<time.Date> { days.kept.map(saved => saved.day.date) }

// What the question would say, if it were asked now on the earliest day.
fn asked(days: Days, day: Int, filing: Size? = none) -> Start {
  Start { date: march(day), source: days.kept[0].seen(), filing, dropped: days.dropped() }
}

test "on Monday morning, March 1 and March 3 to 8 can be started" {
  var days = days_from(2, 1)
  day = each(0..=9)
  start = asked(days, day)
  match day {
    0 | 9 => expect days.start(start, central("2027-03-01 11:00")) fails :wrong_date
    2 => expect days.start(start, central("2027-03-01 11:00")) fails :already_started(_)
    else => {
      days.start(start, central("2027-03-01 11:00"))
      expect dates(days) == [march(2), march(day)].sorted()
    }
  }
}

test "today can't be started from 7 pm" {
  var days = days_from(2, 1)
  start = asked(days, 1)
  expect days.start(start, central("2027-03-01 19:00")) fails :wrong_date
  days.start(start, central("2027-03-01 18:59"))
  expect days.kept[0].day.cycle == :intraday_3
}

test "a new day copies the draft, or the filing that was chosen" {
  var days = days_from(2, 1)
  var tuesday = days.kept[0]
  for quantity in [18_000, 17_000, 16_000] {
    request = revised(sound_request(), 1, it => it.quantity = quantity)
    tuesday.revise(request)
    if quantity != 16_000 {
      expect tuesday.file(tuesday.seen(), request, monday_morning) succeeds
    }
  }

  days.put(tuesday)
  (filing, expected) = each<(Size?, Int)>((none, 16_000), (0, 18_000), (1, 17_000))
  days.start(asked(days, 3, filing: filing), monday_morning)
  expect days.kept[1].draft.find(1)?.quantity == expected and days.kept[1].day.filings == []
  expect days.kept[0] == tuesday
}

test "a 41st day drops the earliest, but only if the question named it" {
  var days = days_from(2, 39)
  now = central("2027-04-10 09:00")
  (fortieth, stale) = (asked(days, 41), asked(days, 42))
  days.start(fortieth, now)
  expect fortieth.dropped == [] and days.kept.size == 40
  expect days.start(stale, now) fails :changed
  expect days.dropped().map(day => day.id.date) == [march(2)]
  days.start(asked(days, 42), now)
  expect dates(days) == march(3).through(march(42))
}

test "starting over erases its date and the later ones, and drops the earliest of 41" {
  (now, date, erased, first_kept) = each<(Str, Int, List<Int>, Int)>(
    ("2027-04-07 09:00", 39, [39, 40, 41], 2),
    ("2027-04-09 17:59", 41, [41], 2),
    ("2027-04-09 18:00", 42, [2], 3),
  )
  var days = days_from(2, 40)
  agreed = days.erased_from(march(date))
  expect agreed.map(day => day.id.date) == erased.map(march)
  expect days.start_over(march(date), agreed[1..], Request(), central(now)) fails :changed
  days.start_over(march(date), agreed, Request(), central(now))
  expect dates(days) == march(first_kept).through(march(date))
  expect agreed.all(day => days.find(day.id) is none)
}

test "a new tab shows the earliest open day, or else the latest" {
  (now, day) = each(("2027-03-02 18:59", 2), ("2027-03-02 19:00", 3), ("2027-06-01 09:00", 4))
  expect days_from(2, 3).opening(central(now))?.day.date == march(day)
}
