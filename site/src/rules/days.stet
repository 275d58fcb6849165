// The gas days that the desk keeps, and the two steps that add one: starting a day and starting
// over. Those are also the only steps that erase one.
import time
import ./deadlines { CentralTime, cycle_at, first_date, is_day_closed, is_in_reach }
import ./refusal { Refusal }
import ./request { Request }
import ./saved { DayId, Saved, Seen }

must only panic explicitly

pub const most_days = 40

// They're in date order. Two tabs that each start a day at the same instant can leave more than
// `most_days`, so that isn't a claim here. The next day to be started drops the excess.
pub type Days { pub readonly kept: List<Saved> = [] }
  claim every later in 0..@kept.size {
    every earlier in 0..later { @kept[earlier].day.date < @kept[later].day.date }
  }

  // Nothing else erases a day.
  claim every method except [start, start_over, forget] {
    every saved in old @kept { @on(saved.day.date) is not none }
  }

pub fn Days.new() -> Days { Days {} }

pub fn Days.on(self, date: time.Date) -> read Saved? {
  claim (result is none) == every saved in @kept { saved.day.date != date }
  claim every saved in @kept { saved.day.date != date or result == saved }

  @kept.first_where(saved => saved.day.date == date)
}

// Gives none if that day has been erased, even if its date has been started again.
pub fn Days.find(self, id: DayId) -> read Saved? {
  claim result == if @on(id.date)?.serial == id.serial { @on(id.date) } else { none }

  @kept.first_where(saved => saved.id() == id)
}

// The day that a new tab shows.
pub fn Days.opening(self, now: CentralTime) -> read Saved? {
  claim (result is none) == @kept.is_empty()
  claim if result is some(shown) {
    @kept.has(shown) and every other in @kept {
      if is_day_closed(shown.day.date, now) {
        is_day_closed(other.day.date, now) and other.day.date <= shown.day.date
      } else {
        is_day_closed(other.day.date, now) or other.day.date >= shown.day.date
      }
    }
  }

  if @kept.first_where(saved => not is_day_closed(saved.day.date, now)) is some(open) {
    return open
  }

  @kept.last()
}

// Adds a day, or replaces the one that has its date.
pub fn Days.put(edit self, take saved: Saved) {
  // Work on one day never changes another.
  claim every date: time.Date {
    @on(date) == if date == saved.day.date { some(saved) } else { old @on(date) }
  }

  claim @kept.size == old @kept.size + if old @on(saved.day.date) is none { 1 } else { 0 }

  position = @kept.find_where(other => other.day.date >= saved.day.date) else @kept.size
  if @kept.get(position)?.day.date == saved.day.date {
    @kept[position] = saved
  } else {
    @kept.insert(position, saved)
  }
}

// Follows another tab, which has erased this date.
pub fn Days.forget(edit self, erased: time.Date) {
  claim every date: time.Date {
    @on(date) == if date == erased { none } else { old @on(date) }
  }

  position = @kept.find_where(saved => saved.day.date == erased) else return
  _ = @kept.remove(position)
}

// `filing` is the position of the source's filing to copy, or none for its draft. `dropped` has the
// days that the question said would go.
pub data Start { date: time.Date, source: Seen, filing: Size?, dropped: List<Seen> }

// The earliest of `days`, which have to go to make room for one more.
fn excess(days: [Saved]) -> Size { max(days.size - (most_days - 1), 0) }

// The days that starting one would drop.
pub fn Days.dropped(self) -> List<Seen> {
  claim result.size == max(@kept.size - 39, 0)
  claim every i, day in result { day == @kept[i].seen() }

  @kept[..excess(@kept)].map(it => it.seen())
}

fn Days.count_before(self, date: time.Date) -> Size {
  claim result == @kept.count(saved => saved.day.date < date)
  claim every i, saved in @kept { (i < result) == (saved.day.date < date) }

  @kept.find_where(saved => saved.day.date >= date) else @kept.size
}

// The days that starting over at `date` would erase, in date order.
pub fn Days.erased_from(self, date: time.Date) -> List<Seen> {
  claim every i, saved in @kept {
    result.has(saved.seen()) == (saved.day.date >= date or i + 40 <= @count_before(date))
  }

  claim every day in result { @kept.any(saved => saved.seen() == day) }

  earlier = @count_before(date)
  @kept[..excess(@kept[..earlier])].map(it => it.seen()) + @kept[earlier..].map(it => it.seen())
}

// The newest day is never erased but by a newer one, so no serial number is given out twice.
fn Days.next_serial(self) -> Int {
  claim every saved in @kept { saved.serial < result }

  highest = @kept.map(saved => saved.serial).max() else 0
  highest.checked_add(1) else panic("the serial numbers have run out")
}

spec fn copied(days: Days, start: Start) -> Request? {
  source = try days.find(start.source.id)
  position = start.filing else return source.draft
  source.day.filings.get(position)?.request
}

// The day on `date` is new: it's in the clock's cycle with nothing filed, and has no old day's id.
spec fn has_begun(
  was: Days,
  days: Days,
  date: time.Date,
  draft: Request?,
  now: CentralTime,
) -> Bool {
  days.on(date) is some(begun)
    and begun.draft == draft
    and begun.day.cycle == cycle_at(date, now)
    and begun.day.filings == []
    and (every saved in was.kept { saved.serial < begun.serial })
    and days.kept.size <= 40
}

// Each day is just as it was, unless the question named it, with the cycle and filings that it has.
spec fn erases_only(was: Days, days: Days, agreed: [Seen]) -> Bool {
  every saved in was.kept { days.on(saved.day.date) == saved or agreed.has(saved.seen()) }
}

spec fn adds_only(was: Days, days: Days, date: time.Date) -> Bool {
  every saved in days.kept { saved.day.date == date or was.on(saved.day.date) == saved }
}

pub fn Days.start(edit self, start: Start, now: CentralTime) fails Refusal {
  spec was = old self
  spec draft = copied(was, start)
  claim succeeds
    == (was.on(start.date) is none
      and is_in_reach(start.date, now)
      and was.find(start.source.id)?.day == start.source.day
      and draft is not none
      and every i, saved in was.kept { i + 40 > was.kept.size or start.dropped.has(saved.seen()) })
  claim if fails { self == was } else { has_begun(was, self, start.date, draft, now) }
  claim erases_only(was, self, start.dropped) and adds_only(was, self, start.date)

  // Only a 41st day drops one, and that's the earliest.
  claim every i, saved in was.kept { i + 40 <= was.kept.size or @on(saved.day.date) == saved }

  if @on(start.date) is not none { fail Refusal.already_started(start.date) }
  if not is_in_reach(start.date, now) { fail Refusal.wrong_date }
  source = @find(start.source.id) else fail Refusal.erased
  if not source.is_as(start.source) { fail Refusal.changed }
  if not @dropped().all(day => start.dropped.has(day)) { fail Refusal.changed }

  request = match start.filing {
    some(position) => source.day.filings.get(position)?.request else fail Refusal.changed
    none => source.draft
  }

  begun = saved.started(DayId { date: start.date, serial: @next_serial() }, now, request)
  @kept.remove_range(0, excess(@kept))
  @put(begun)
}

// `date` and `erased` are what the question named.
pub fn Days.start_over(edit self, date: time.Date, erased: [Seen], draft: Request, now: CentralTime)
    fails Refusal {
  spec was = old self
  spec earlier = was.kept.count(saved => saved.day.date < date)
  claim succeeds
    == (date == first_date(now) and every i, saved in was.kept {
      saved.day.date < date and i + 40 > earlier or erased.has(saved.seen())
    })

  claim if fails { self == was } else { has_begun(was, self, date, draft, now) }
  claim erases_only(was, self, erased) and adds_only(was, self, date)

  // No later day is left. The earlier ones stay, unless the new day is a 41st.
  claim if succeeds {
    every saved in @kept { saved.day.date <= date }
  }

  claim every i, saved in was.kept {
    saved.day.date >= date or i + 40 <= earlier or @on(saved.day.date) == saved
  }

  // It reopens no day on which the clock has locked in gas.
  claim if succeeds { cycle_at(date, now).hours_gone == 0 }

  if date != first_date(now) { fail Refusal.wrong_date }
  if not @erased_from(date).all(day => erased.has(day)) { fail Refusal.changed }

  begun = saved.started(DayId { date, serial: @next_serial() }, now, draft)
  @kept.truncate(@count_before(date))
  @kept.remove_range(0, excess(@kept))
  @put(begun)
}
