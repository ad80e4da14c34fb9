// The scenes in this folder drive the real page against the real server. These helpers read back
// what a screen shows.
import test_tabs { BrowserTab, css }

// The cells in a column of the screen's table. The first column is 1.
pub fn column(tab: BrowserTab, number: Int) -> List<Text> {
  tab.texts(css("tbody tr > :nth-child({number})"))
}

// The screen's large figures, each as "label: figure".
pub fn stats(tab: BrowserTab) -> List<Text> {
  (labels, figures) = (tab.texts(css(".stats dt")), tab.texts(css(".stats dt + dd")))
  List.filled_by(labels.size, i => "{labels[i]}: {figures[i]}")
}
