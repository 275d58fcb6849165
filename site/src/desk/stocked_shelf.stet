// A shelf that always has a day to show. While none is stored, another stands in: the day that an
// earlier release saved, or else a first visit's example. The first change saves it with the rest.
import json
import time
import ../rules/days { Days }
import ../rules/deadlines { CentralTime }
import ../rules/example
import ../rules/saved { Saved }
import ./shelf { News, Shelf }

// Earlier releases kept their one day here. It's never changed.
pub const earlier_key = "desk"

pub type StockedShelf {
  pub readonly shelf: Shelf = Shelf(),

  // What `earlier_key` held when it was last read. It counts as empty while any day is stored.
  earlier_text: Text? = none,
}

pub fn StockedShelf.new(now: CentralTime) -> StockedShelf {
  var stocked = StockedShelf {}
  _ = stocked.catch_up(now)
  stocked
}

pub fn StockedShelf.is_first_visit(self, date: time.Date) -> Bool {
  @shelf.placeholders.get(date) == :first_visit
}

// Whether the example has taken the place of work that couldn't be read.
pub fn StockedShelf.is_lost(self, date: time.Date) -> Bool {
  match @shelf.placeholders.get(date) else return false {
    :for_lost_day => true
    :first_visit => @earlier_text is not none
    :earlier_release => false
  }
}

fn StockedShelf.stand_in(self) -> time.Date? {
  @shelf.placeholders.keys().first_where(date => @shelf.placeholders[date] != :for_lost_day)
}

// Takes in what other tabs have erased or saved, and then sees that there's a day.
pub fn StockedShelf.catch_up(edit self, now: CentralTime) -> List<News> {
  stored = shelf.stored_dates()
  erased = @shelf.forget_erased(stored)
  @follow_earlier_release(if stored.is_empty() { read_earlier_key() } else { none })
  replaced = @shelf.take_in(stored, now)
  if @shelf.days.kept.is_empty() {
    @shelf.add_placeholder(Saved(now, example.request()), :first_visit)
  }

  erased + replaced
}

// The first releases used :local, and the later ones :unsent.
fn read_earlier_key() -> Text? {
  Storage.get(:unsent, earlier_key) else Storage.get(:local, earlier_key)
}

// An earlier release's tab may still be open, and go on saving.
fn StockedShelf.follow_earlier_release(edit self, take text: Text?) {
  if text == @earlier_text or @shelf.is_unsaved() { return }
  if @stand_in() is some(date) { @shelf.remove_placeholder(date) }
  if json.try_decode<Saved>(text else "") is some(earlier) {
    @shelf.add_placeholder(earlier, :earlier_release)
  }

  @earlier_text = text
}

// The stand-in is written first, since it's no longer looked for once any day is stored.
fn StockedShelf.keep_stand_in(edit self) {
  if @stand_in() is some(date) { @shelf.mark_unsaved(date) }
}

pub fn StockedShelf.put(edit self, take saved: Saved) {
  @keep_stand_in()
  @shelf.put(saved)
}

pub fn StockedShelf.replace(edit self, take days: Days) {
  @keep_stand_in()
  @shelf.replace(days)
}

pub fn StockedShelf.save(edit self) { @shelf.save() }
