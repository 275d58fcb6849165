// Keeps the days in the browser. Each has a key of its own, so a change writes just one day, and
// tabs that work on different days never write over each other. storage.slot can't do that for keys
// that come and go.
import json
import time
import ../rules/days { Days }
import ../rules/deadlines { CentralTime }
import ../rules/example
import ../rules/saved { DayId, Saved }

// The keys are in :unsent, which is the one area that outlasts a browser that's killed.
pub const prefix = "day/"

// Earlier releases kept their one day here. It's never changed, and stands in until the first save.
pub const earlier_key = "desk"

pub fn key(date: time.Date) -> Text { "{prefix}{date}" }

pub type Shelf {
  pub readonly days: Days = Days(),

  // What each day's key held when this tab last read or wrote it.
  texts: Map<time.Date, Text> = Map(),

  // The days that this tab has changed or erased, and storage hasn't taken, in that order.
  unsaved: List<time.Date> = [],

  // The days whose text can't be read. If this tab had no copy, the day is lost too.
  unreadable: Set<time.Date> = Set(),
  lost: Set<time.Date> = Set(),

  // The day that's shown while none is stored, which is the example or an earlier release's.
  stand_in: time.Date? = none,
  is_stand_in_example: Bool = false,
  earlier_text: Text? = none,
}

// What another tab has done to a day that this one had. `was` is the copy that this one had.
pub type News = erased(DayId) | replaced(was: Saved)

pub fn Shelf.new(now: CentralTime) -> Shelf {
  var shelf = Shelf {}
  _ = shelf.catch_up(now)
  shelf
}

pub fn Shelf.is_unsaved(self) -> Bool { not @unsaved.is_empty() }

pub fn Shelf.has_unsaved(self, date: time.Date) -> Bool { @unsaved.has(date) }

pub fn Shelf.is_first_visit(self, date: time.Date) -> Bool {
  @stand_in == date and @is_stand_in_example
}

// Whether the example has taken the place of work that couldn't be read.
pub fn Shelf.is_lost(self, date: time.Date) -> Bool {
  @lost.has(date) or @is_first_visit(date) and @earlier_text is not none
}

// Whether another tab has saved this day since this tab last took it in.
pub fn Shelf.is_overtaken(self, date: time.Date) -> Bool {
  Storage.get(:unsent, key(date)) != @texts.get(date)
}

// Takes in what other tabs have saved. It always leaves at least one day.
pub fn Shelf.catch_up(edit self, now: CentralTime) -> List<News> {
  stored = Storage.keys(:unsent).filter_map(name => time.Date.parse(try name.strip_prefix(prefix)))
  var news = List<News>()
  for erased in @texts.keys().filter(date => not stored.has(date)) {
    if @days.on(erased) is some(ours) { news.push(:erased(ours.id())) }
    _ = @texts.swap_remove(erased)
    @settle(erased)
    @days.forget(erased)
  }

  @follow_earlier_release(is_superseded: not stored.is_empty())
  for date in stored {
    if @take_in(date, now) is some(was) { news.push(:replaced(was)) }
  }

  if @days.kept.is_empty() {
    first = Saved(now, example.request())
    (@stand_in, @is_stand_in_example) = (first.day.date, true)
    @days.put(first)
  }

  news
}

fn Shelf.follow_earlier_release(edit self, is_superseded: Bool = false) {
  text = if is_superseded {
    none
  } else {
    Storage.get(:unsent, earlier_key) else Storage.get(:local, earlier_key)
  }

  if text == @earlier_text or @is_unsaved() { return }
  if @stand_in.take() is some(date) { @days.forget(date) }
  if json.try_decode<Saved>(text else "") is some(earlier) {
    (@stand_in, @is_stand_in_example) = (earlier.day.date, false)
    @days.put(earlier)
  }

  @earlier_text = text
}

// Reads one day if its text has changed, and gives the copy that it replaces.
fn Shelf.take_in(edit self, date: time.Date, now: CentralTime) -> Saved? {
  text = try Storage.get(:unsent, key(date))
  if text == @texts.get(date) { return none }
  if json.try_decode<Saved>(text) is some(theirs) and theirs.day.date == date {
    // Work that couldn't be saved stays here to be downloaded, unless its day has been erased.
    if @unsaved.has(date) and @days.on(date) is some(ours) {
      if not (@texts.has(date) and theirs.serial > ours.serial) { return none }
    }

    was: Saved? = copy @days.on(date)
    @texts[date] = text
    @settle(date)
    @days.put(theirs)
    return was
  }

  @texts[date] = text
  @unreadable.add(date)
  if @days.on(date) is not none or @unsaved.has(date) { return none }
  @lost.add(date)
  @days.put(saved.started(DayId { date, serial: 0 }, now, example.request()))
  none
}

// Notes that this tab and storage agree about a date.
fn Shelf.settle(edit self, date: time.Date) {
  @unsaved.retain(other => other != date)
  @unreadable.swap_remove(date)
  @lost.swap_remove(date)
  if @stand_in == date { @stand_in = none }
}

// Saves a change to one day.
pub fn Shelf.put(edit self, take saved: Saved) {
  @mark_unsaved(saved.day.date)
  @days.put(saved)
  @save()
}

// Saves the days as they are once one has been started, and any erased.
pub fn Shelf.replace(edit self, take days: Days) {
  (before, after) = (@days.kept.map(it => it.id()), days.kept.map(it => it.id()))
  for id in after + before {
    if before.has(id) != after.has(id) { @mark_unsaved(id.date) }
  }

  @days = days
  @save()
}

fn Shelf.mark_unsaved(edit self, date: time.Date) {
  // The stand-in goes first, since it's no longer looked for once any day is stored.
  if @stand_in.take() is some(first) { @unsaved.push(first) }
  if not @unsaved.has(date) { @unsaved.push(date) }
  @lost.swap_remove(date)
}

// Writes all that's unsaved, as far as storage allows.
pub fn Shelf.save(edit self) {
  @write_days()
  for date in @unsaved.filter(date => @days.on(date) is none) {
    // It's emptied first, so that storage which takes no writes at all loses nothing.
    if not @texts.has(date) or @write(date, "") and Storage.set(:unsent, key(date), none) {
      _ = @texts.swap_remove(date)
      @settle(date)
    }
  }

  // Erasing may have made room.
  @write_days()
}

fn Shelf.write_days(edit self) {
  for date in copy @unsaved {
    text = json.encode(@days.on(date) else continue)
    if @is_overtaken(date) { continue }
    if not @write(date, text) { return }
    @settle(date)
  }
}

// Replaces only what this tab has read. If that was unreadable, it's set aside first.
fn Shelf.write(edit self, date: time.Date, text: Str) -> Bool {
  before = copy @texts.get(date)
  if @unreadable.has(date) and not Storage.set(:unsent, "{key(date)}.unread", before) {
    return false
  }

  if not Storage.set_if_unchanged(:unsent, key(date), before, text) { return false }
  @texts[date] = text
  @unreadable.swap_remove(date)
  true
}
