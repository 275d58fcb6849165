// Why a step wasn't taken. A step that's refused changes nothing.
import time

pub type Refusal =
  // Another tab has erased the day.
  | erased

  // The day or its draft isn't as it was seen. saved.stet has what each step compares.
  | changed

  // The rules don't allow this request or this cycle, so the page wouldn't have offered it.
  | not_allowed

  // These are for starting a day and starting over. `wrong_date` means that time has passed it by.
  | already_started(time.Date)
  | wrong_date

  // The rest are for taking a filing back. `overtaken` means that this tab has unsaved work on the
  // day, and another has saved it.
  | day_closed(time.Date)
  | filings_changed(time.Date)
  | overtaken

  // The filing with this number has moved gas, or has kept some from moving.
  | moved_gas(number: Int)
  | held_gas_back(number: Int)
