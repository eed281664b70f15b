import test_tabs { BrowserTab, open_tab }

pub fn open_still(address: Str = "/") -> BrowserTab {
  tab = open_tab(address)
  tab.set_frame_rate(5)
  tab.click("Pause")
  tab
}

pub fn scrub(tab: BrowserTab, time: Int) { tab.type("Time of morning", "{time}") }

pub fn time_of(tab: BrowserTab) -> Int {
  tab.value("Time of morning").to_int() else panic("the slider has no number")
}
