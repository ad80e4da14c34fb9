// Reads and drives the screens, for the scenes in ../scenes.
import test_tabs { BrowserTab, css }
import server/scenarios { TestClient }

// The cells in a column of the screen's table. The first column is 1.
pub fn column(tab: BrowserTab, number: Int) -> List<Text> {
  tab.texts(css("tbody tr > :nth-child({number})"))
}

// The screen's large figures, each as "label: figure".
pub fn stats(tab: BrowserTab) -> List<Text> {
  (labels, figures) = (tab.texts(css(".stats dt")), tab.texts(css(".stats dt + dd")))
  List.filled_by(labels.size, i => "{labels[i]}: {figures[i]}")
}

// Checks or unchecks one of a filter's values.
pub fn toggle(tab: BrowserTab, filter: Str, value: Str) {
  tab.click(css("button[aria-label^='Filter by {filter}']"))
  tab.click(value)
  tab.press("escape")
}

pub fn desk_for(marshal: TestClient, class_name: Str) -> BrowserTab {
  tab = marshal.open_tab("/laps")
  toggle(tab, "Class", class_name)
  tab
}

pub fn pay_in_full(tab: BrowserTab, name: Str) {
  tab.click("Record payment: {name}")
  tab.click("Save payment")
}
