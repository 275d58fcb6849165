// The steps that the page's tests share.
import test_tabs { BrowserTab, css, open_tab }

pub const lakeport = "Lakeport City from Sage Basin"
pub const fairview = "Fairview Town from Sage Basin"
pub const glassworks = "Glassworks from Sage Basin"

pub fn enter(tab: BrowserTab, field: Str, text: Str) {
  tab.type(field, text)
  tab.press("enter")
}

pub fn deliveries(tab: BrowserTab) -> List<Text> { tab.texts(css(".deliveries .route")) }

pub fn problems(tab: BrowserTab) -> List<Text> { tab.texts(css(".problem h3")) }

// Mends the example's two mistakes.
pub fn mend_example(tab: BrowserTab) {
  tab.click("Move Glassworks to Annual")
  tab.click("Put in 18,219")
}

// Opens the page, mends the example and files it.
pub fn open_filed() -> BrowserTab {
  tab = open_tab("/")
  mend_example(tab)
  tab.click("Review it for filing")
  tab.click("File this request")
  tab
}

pub fn file_revision(tab: BrowserTab) {
  tab.click("Balance all")
  tab.click("Review it for filing")
  tab.click("File this revision")
}

pub fn move_on(tab: BrowserTab, cycle: Str) {
  tab.click(cycle)
  tab.click("Move on")
}

// The new delivery is on the Annual contract.
pub fn add_from_sage_basin(tab: BrowserTab, outlet: Str, quantity: Str) {
  tab.click("Add a delivery")
  tab.type("To", outlet)
  tab.type("Quantity to deliver, in Dth", quantity)
  tab.click("Add")
}

pub fn saved_text(tab: BrowserTab) -> Text {
  tab.stored(:local, "desk") else panic("nothing has been saved")
}
