// What scenes share for working a browser tab, and for reading it.
import test_tabs { BrowserTab, css }
import server/scenarios { wait }

// Every message on the screen, without its buttons.
pub fn messages(tab: BrowserTab) -> List<Text> {
  tab.texts(css(".toast")).map(text => Text(text.cut_text(" Open the tree").0.cut_text(" ×").0))
}

// The phone sleeps, and wakes with no signal.
pub fn sleep_for(tab: BrowserTab, length: Duration) {
  tab.hide()
  tab.set_network(:offline)
  wait(length)
  tab.show()
}

pub fn regain_signal(tab: BrowserTab) {
  tab.set_network(:ok)
  wait(4s)
}
