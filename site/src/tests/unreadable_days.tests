// A day whose saved text is damaged.
import test_tabs { role }
import ../steps { filings, in_review, mend_example, move_on, open_filed, saved_text, tuesday_key }

with test_tabs

test "a saved day that can't be read is reported, and set aside before anything replaces it" {
  tab = open_filed()
  whole = saved_text(tab)
  expect tab.texts(role(:alert)) == []

  // It's cut short, empty, out of balance, has an id twice, or has gas that flowed before it could.
  damaged = each(
    whole.first_bytes(200),
    "",
    whole.replace("18219", "18220"),
    whole.replace(`"id":2`, `"id":1`),
    whole.replace("[0,", "[1,"),
  )
  tab.store(:unsent, tuesday_key, damaged)
  tab.reload()
  expect tab.has_text(role(:alert), "Your saved work couldn't be read, so this is the example.")
  expect filings(in_review(tab)) == [] and saved_text(tab) == damaged

  mend_example(tab)
  expect tab.stored(:unsent, "{tuesday_key}.unread") == damaged and tab.texts(role(:alert)) == []
  tab.reload()
  expect tab.is_visible("Every check passes.")
}

test "starting over ends the warning about a day that can't be read, and doesn't lose its text" {
  tab = open_filed()
  tab.store(:unsent, tuesday_key, "damaged")
  tab.reload()
  for label in ["How it works", "Start with the example", "Start over"] { tab.click(label) }
  expect tab.texts(role(:alert)) == []
  mend_example(tab)
  expect tab.stored(:unsent, "{tuesday_key}.unread") == "damaged"
}

test "a tab that's open when the saved day is damaged keeps its own, and saves that again" {
  tab = open_filed()
  tab.store(:unsent, tuesday_key, "damaged")
  expect filings(in_review(tab)).size == 1 and tab.texts(role(:alert)) == []
  move_on(tab, "Evening")
  tab.reload()
  expect filings(in_review(tab)).size == 1
    and tab.stored(:unsent, "{tuesday_key}.unread") == "damaged"
}
