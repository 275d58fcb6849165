// Keeps the clock up with the device's, and tells the shipper as each cycle closes.
import tab
import ../device { DeviceClock }
import ../rules/saved { DayId }
import ./clock
import ./notices
import ./store

// Every due time is a whole number of these, so the page reads the clock just as a cycle closes.
const clock_step = 5s

// One long sleep wouldn't do, since it doesn't count the time for which the device is asleep.
task follow_the_clock {
  run while tab.visible

  loop {
    woken = DeviceClock.now()
    read_clock()
    await sleep(woken.round_down(clock_step) + clock_step - woken)
  }
}

// Tells of each day whose cycle has closed, unless the caller has its own words for that day.
internal fn read_clock(unless: DayId? = none) {
  reading = device.central_time()
  if reading == clock.now { return }
  cycles_before = store.days.kept.map(saved => clock.open_cycle(saved))
  clock.set(reading, store.days)
  for position, saved in store.days.kept {
    was = cycles_before[position] else continue
    (date, open_cycle) = (saved.day.date, clock.open_cycle(saved))
    if saved.id() != unless and open_cycle != was {
      notices.warn(notices.cycle_passed(date, was, open_cycle))
    }
  }
}

// A tab that was asleep or frozen is behind both the clock and the other tabs.
pub fn refresh() {
  read_clock()
  store.catch_up()
}
