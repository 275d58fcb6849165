import ./helpers { central }

test "each cycle is closed from its due time, and not a minute before" {
  (cycle, last_minute, due, next) = each(
    (Cycle.timely, "2027-03-01 12:59", "2027-03-01 13:00", Cycle.evening),
    (:evening, "2027-03-01 17:59", "2027-03-01 18:00", :intraday_1),
    (:intraday_1, "2027-03-02 09:59", "2027-03-02 10:00", :intraday_2),
    (:intraday_2, "2027-03-02 14:29", "2027-03-02 14:30", :intraday_3),
    (:intraday_3, "2027-03-02 18:59", "2027-03-02 19:00", :intraday_3),
  )
  tuesday = time.Date { year: 2027, month: 3, day: 2 }
  expect not has_closed(tuesday, cycle, central(last_minute))
  expect has_closed(tuesday, cycle, central(due))
  expect (cycle_at(tuesday, central(last_minute)), cycle_at(tuesday, central(due))) == (cycle, next)
  expect is_day_closed(tuesday, central(due)) == (cycle == :intraday_3)
}

test "the date counts for more than the hour, even across a new year" {
  new_year = time.Date { year: 2028, month: 1, day: 1 }
  expect cycle_at(new_year, central("2027-12-30 23:59")) == :timely
  expect cycle_at(new_year, central("2027-12-31 13:00")) == :evening
  expect cycle_at(new_year, central("2028-01-01 00:00")) == :intraday_1
  expect is_day_closed(new_year, central(each("2028-01-02 00:00", "9999-12-31 00:00")))
}
