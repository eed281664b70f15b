import test_tabs { BrowserTab, open_blank_tab, open_tab }

pub fn open_still(address: Str = "/") -> BrowserTab {
  tab = open_tab(address)
  tab.set_frame_rate(5)
  tab.click("Pause")
  tab
}

pub fn open_following(seed: Int, width: Int, height: Int, is_touch: Bool = true) -> BrowserTab {
  tab = open_blank_tab()
  tab.resize(width, height)
  if is_touch { tab.add_touch_screen() }
  tab.visit("/?seed={seed}")
  tab.set_frame_rate(5)
  tab.click("Pause")
  if min(width, height) >= 500 { tab.click("Follow closely") }
  tab
}

pub fn scrub(tab: BrowserTab, time: Int) { tab.type("Time of morning", "{time}") }

pub fn time_of(tab: BrowserTab) -> Int {
  tab.value("Time of morning").to_int() else panic("the slider has no number")
}
