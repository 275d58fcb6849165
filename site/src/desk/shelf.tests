// These drive the shelf as the store does, with a StockedShelf for each tab.
import page { FakeStorage, StorageArea }
import ../rules/days { Start }
import ../rules/helpers { march, monday_morning, revised, sound_request }
import ../rules/request { Request }
import ./stocked_shelf { StockedShelf }

with Storage = FakeStorage()

fn open() -> StockedShelf { StockedShelf(monday_morning) }

// Each day of March that's kept, with its Lakeport City.
fn contents(tab: StockedShelf) -> List<(Int, Int)> {
  tab.shelf.days.kept.map(it => (Int(it.day.date.day), Int(it.draft.find(1)?.quantity else 0)))
}

fn set_lakeport(edit tab: StockedShelf, day: Int, quantity: u16) {
  _ = tab.catch_up(monday_morning)
  var work = copy tab.shelf.days.on(march(day)) else return
  work.revise(revised(work.draft, 1, it => it.quantity = quantity))
  tab.put(work)
}

// It copies the earliest day.
fn start(edit tab: StockedShelf, day: Int) {
  _ = tab.catch_up(monday_morning)
  var days = copy tab.shelf.days
  asked = Start { date: march(day), source: days.kept[0].seen(), filing: none, dropped: [] }
  _ = days.start(asked, monday_morning) catch :already_started(_) { return }
  tab.replace(days)
}

fn start_over(edit tab: StockedShelf) {
  _ = tab.catch_up(monday_morning)
  var days = copy tab.shelf.days
  erased = days.erased_from(march(2))
  days.start_over(march(2), erased, sound_request(), monday_morning)
  tab.replace(days)
}

type DayOfMarch = Int where 1 <= it <= 4
type Step = set_lakeport(DayOfMarch, u16) | start(DayOfMarch) | start_over | reload

test "two tabs that never hear of each other agree with one plain map" (steps: List<(Bool, Step)>) {
  for name in Storage.keys(:unsent) { _ = Storage.set(:unsent, name, none) }
  var tabs = [open(), open()], model = Map<Int, Int>()
  model[2] = 18_000
  for (is_first, step) in steps {
    edit tab = tabs[if is_first { 0 } else { 1 }]
    match step {
      :set_lakeport(day, quantity) => {
        set_lakeport(edit tab, day, quantity)
        if model.has(day) { model[day] = quantity }
      }
      :start(day) => {
        start(edit tab, day)
        if not model.has(day) { model[day] = model[model.keys().sorted()[0]] }
      }
      :start_over => {
        start_over(edit tab)
        model.retain((day, _) => day < 2)
        model[2] = 18_000
      }
      :reload => tab = open()
    }

    expected = model.map((day, quantity) => (day, quantity)).sorted()
    expect contents(tab) == expected and contents(open()) == expected and not tab.shelf.is_unsaved()
  }
}

test "an earlier release's day is followed until the first save, and then kept like any other" {
  var earlier = Saved(monday_morning, Request()), tab = open()
  for draft in [Request(), sound_request()] {
    earlier = saved.started(DayId { date: march(5), serial: 0 }, monday_morning, draft)
    expect Storage.set(:unsent, "desk", json.encode(earlier))
    _ = tab.catch_up(monday_morning)
    expect tab.shelf.days.kept == [earlier] and Storage.keys(:unsent) == ["desk"]
  }

  start(edit tab, 3)
  expect contents(open()) == [(3, 18_000), (5, 18_000)]
  start_over(edit tab)
  expect contents(open()) == [(2, 18_000)] and Storage.get(:unsent, "desk") == json.encode(earlier)
}

test "if every stored day goes, an open tab sees what a new one would" {
  if each(false, true) {
    expect Storage.set(:unsent, "desk", json.encode(Saved(monday_morning, sound_request())))
  }

  var tab = open()
  set_lakeport(edit tab, 2, 5)
  start(edit tab, 3)
  _ = tab.catch_up(monday_morning)
  for day in [2, 3] { expect Storage.set(:unsent, key(march(day)), none) }
  _ = tab.catch_up(monday_morning)
  expect contents(tab) == contents(open()) and not tab.is_lost(march(2))
}

test "a first visit's day stays beside another tab's, and is saved with the first change to either" {
  var tab = open()
  theirs = saved.started(DayId { date: march(3), serial: 0 }, monday_morning, sound_request())
  expect Storage.set(:unsent, key(march(3)), json.encode(theirs))
  _ = tab.catch_up(monday_morning)
  expect tab.is_first_visit(march(2)) and contents(open()) == [(3, 18_000)]
  set_lakeport(edit tab, 3, 5)
  expect not tab.is_first_visit(march(2)) and contents(open()) == [(2, 18_000), (3, 5)]
}

test "a first visit ends when another tab saves its day, but not if that can't be read" {
  var tab = open()
  is_readable = each(true, false)
  text = if is_readable { json.encode(Saved(monday_morning, Request())) } else { "damaged" }
  expect Storage.set(:unsent, key(march(2)), text)
  _ = tab.catch_up(monday_morning)
  expect tab.is_first_visit(march(2)) == not is_readable and not tab.is_lost(march(2))
}

test "a day that can't be read costs no other, and is left alone until it's changed" {
  var tab = open()
  set_lakeport(edit tab, 2, 5)
  start(edit tab, 3)
  damaged = each("damaged", Storage.get(:unsent, "day/2027-03-02") else "")
  expect Storage.set(:unsent, "day/2027-03-03", damaged)
  tab = open()
  set_lakeport(edit tab, 2, 6)
  expect contents(tab) == [(2, 6), (3, 18_000)]
  expect tab.is_lost(march(3)) and not tab.is_lost(march(2))
  expect Storage.get(:unsent, "day/2027-03-03") == damaged
  if each(false, true) { set_lakeport(edit tab, 3, 7) } else { start_over(edit tab) }
  expect Storage.get(:unsent, "day/2027-03-03.unread") == damaged and not open().is_lost(march(3))
}

test "unsaved work gives way only to another tab's work on the same day" {
  var ours = open(), theirs = open()
  start(edit ours, 3)
  Storage.is_full = true
  set_lakeport(edit ours, 3, 5)
  Storage.is_full = false
  other_work = each(0..3)
  if other_work == 2 {
    start_over(edit theirs)
  } else {
    set_lakeport(edit theirs, 2 + other_work, 6)
  }

  _ = ours.catch_up(monday_morning)
  ours.save()
  expect (contents(ours), contents(open()), ours.shelf.is_unsaved()) == match other_work {
    0 => ([(2, 6), (3, 5)], [(2, 6), (3, 5)], false)
    1 => ([(2, 18_000), (3, 5)], [(2, 18_000), (3, 6)], true)
    else => ([(2, 18_000)], [(2, 18_000)], false)
  }
}

test "storage that takes no writes loses no day, and takes the erasing once it can" {
  var tab = open()
  set_lakeport(edit tab, 2, 5)
  start(edit tab, 3)
  Storage.is_full = true
  start_over(edit tab)
  _ = tab.catch_up(monday_morning)
  expect contents(tab) == [(2, 18_000)] and contents(open()) == [(2, 5), (3, 5)]
  Storage.is_full = false
  tab.save()
  expect contents(open()) == [(2, 18_000)] and not tab.shelf.is_unsaved()
}

// It has room for just two days.
type SmallStorage {}

SmallStorage is Storage {
  forward get, set, keys, get_file, set_file, files

  fn set_if_unchanged(self, area: StorageArea, key: Str, old: Str?, value: Str) -> Bool {
    (old is not none or Storage.keys(area).size < 2)
      and Storage.set_if_unchanged(area, key, old, value)
  }
}

test "a new day takes the room of one that it erases" with Storage = SmallStorage {} {
  var tab = open()
  start(edit tab, 3)
  var days = copy tab.shelf.days
  days.forget(march(2))
  days.put(saved.started(DayId { date: march(4), serial: 2 }, monday_morning, sound_request()))
  tab.replace(days)
  expect contents(open()) == [(3, 18_000), (4, 18_000)] and not tab.shelf.is_unsaved()
}
