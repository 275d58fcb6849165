// Keeps the days in the browser. Each has a key of its own, so a change writes just one day, and
// tabs that work on different days never write over each other. storage.slot can't do that for keys
// that come and go.
import json
import time
import ../rules/days { Days }
import ../rules/deadlines { CentralTime }
import ../rules/example
import ../rules/saved { DayId, Saved }

// The keys are in :unsent, which is the one area that outlasts a browser that's killed.
pub const prefix = "day/"

pub fn key(date: time.Date) -> Text { "{prefix}{date}" }

pub fn stored_dates() -> List<time.Date> {
  Storage.keys(:unsent).filter_map(name => time.Date.parse(try name.strip_prefix(prefix)))
}

// Why a day is on the shelf though it didn't come from its key, nor from the shipper.
pub type Placeholder = for_lost_day | first_visit | earlier_release

pub type Shelf {
  pub readonly days: Days = Days(),

  // What each day's key held when this tab last read or wrote it.
  texts: Map<time.Date, Text> = Map(),

  // The days that this tab has changed or erased, and storage hasn't taken, in that order.
  unsaved: List<time.Date> = [],

  // The days whose text can't be read.
  unreadable: Set<time.Date> = Set(),

  // A placeholder isn't written. It becomes a day like any other once it's changed, by any tab.
  pub readonly placeholders: Map<time.Date, Placeholder> = Map(),
}

// What another tab has done to a day that this one had. `was` is the copy that this one had.
pub type News = erased(DayId) | replaced(was: Saved)

pub fn Shelf.new() -> Shelf { Shelf {} }

pub fn Shelf.is_unsaved(self) -> Bool { not @unsaved.is_empty() }

pub fn Shelf.has_unsaved(self, date: time.Date) -> Bool { @unsaved.has(date) }

// Whether another tab has saved this day since this tab last took it in.
pub fn Shelf.is_overtaken(self, date: time.Date) -> Bool {
  Storage.get(:unsent, key(date)) != @texts.get(date)
}

pub fn Shelf.add_placeholder(edit self, take saved: Saved, reason: Placeholder) {
  @placeholders[saved.day.date] = reason
  @days.put(saved)
}

pub fn Shelf.remove_placeholder(edit self, date: time.Date) {
  if @placeholders.swap_remove(date) is not none { @days.forget(date) }
}

// Drops the days that are no longer among the `stored` ones.
pub fn Shelf.forget_erased(edit self, stored: [time.Date]) -> List<News> {
  var news = List<News>()
  for erased in @texts.keys().filter(date => not stored.has(date)) {
    if @days.on(erased) is some(ours) { news.push(:erased(ours.id())) }
    _ = @texts.swap_remove(erased)
    @settle(erased)
    @days.forget(erased)
  }

  news
}

// Takes in what other tabs have saved for the `stored` days.
pub fn Shelf.take_in(edit self, stored: [time.Date], now: CentralTime) -> List<News> {
  var news = List<News>()
  for date in stored {
    if @read_day(date, now) is some(was) { news.push(:replaced(was)) }
  }

  news
}

// Reads one day if its text has changed, and gives the copy that it replaces.
fn Shelf.read_day(edit self, date: time.Date, now: CentralTime) -> Saved? {
  text = try Storage.get(:unsent, key(date))
  if text == @texts.get(date) { return none }
  if json.try_decode<Saved>(text) is some(theirs) and theirs.day.date == date {
    // Work that couldn't be saved stays here to be downloaded, unless its day has been erased.
    if @unsaved.has(date) and @days.on(date) is some(ours) {
      if not (@texts.has(date) and theirs.serial > ours.serial) { return none }
    }

    was: Saved? = copy @days.on(date)
    @texts[date] = text
    @settle(date)
    @days.put(theirs)
    return was
  }

  @texts[date] = text
  @unreadable.add(date)
  if @days.on(date) is not none or @unsaved.has(date) { return none }
  @add_placeholder(saved.started(DayId { date, serial: 0 }, now, example.request()), :for_lost_day)
  none
}

// Notes that this tab and storage agree about a date.
fn Shelf.settle(edit self, date: time.Date) {
  @unsaved.retain(other => other != date)
  @unreadable.swap_remove(date)
  _ = @placeholders.swap_remove(date)
}

// Saves a change to one day.
pub fn Shelf.put(edit self, take saved: Saved) {
  @mark_unsaved(saved.day.date)
  @days.put(saved)
  @save()
}

// Saves the days as they are once one has been started, and any erased.
pub fn Shelf.replace(edit self, take days: Days) {
  (before, after) = (@days.kept.map(it => it.id()), days.kept.map(it => it.id()))
  for id in after + before {
    if before.has(id) != after.has(id) { @mark_unsaved(id.date) }
  }

  @days = days
  @save()
}

// Has a day written at the next save, or erased if it's no longer here.
pub fn Shelf.mark_unsaved(edit self, date: time.Date) {
  if not @unsaved.has(date) { @unsaved.push(date) }
  _ = @placeholders.swap_remove(date)
}

// Writes all that's unsaved, as far as storage allows.
pub fn Shelf.save(edit self) {
  @write_days()
  for date in @unsaved.filter(date => @days.on(date) is none) {
    // It's emptied first, so that storage which takes no writes at all loses nothing.
    if not @texts.has(date) or @write(date, "") and Storage.set(:unsent, key(date), none) {
      _ = @texts.swap_remove(date)
      @settle(date)
    }
  }

  // Erasing may have made room.
  @write_days()
}

fn Shelf.write_days(edit self) {
  for date in copy @unsaved {
    text = json.encode(@days.on(date) else continue)
    if @is_overtaken(date) { continue }
    if not @write(date, text) { return }
    @settle(date)
  }
}

// Replaces only what this tab has read. If that was unreadable, it's set aside first.
fn Shelf.write(edit self, date: time.Date, text: Str) -> Bool {
  before = copy @texts.get(date)
  if @unreadable.has(date) and not Storage.set(:unsent, "{key(date)}.unread", before) {
    return false
  }

  if not Storage.set_if_unchanged(:unsent, key(date), before, text) { return false }
  @texts[date] = text
  @unreadable.swap_remove(date)
  true
}
