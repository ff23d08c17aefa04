// Steps and questions that the page tests share.
import test_tabs { BrowserTab, css, open_tab, role }

// Begins a night, at a frame rate that makes a long one quick to test.
pub fn begin(night: Str = "A passing shower") -> BrowserTab {
  tab = open_tab("/")
  tab.set_frame_rate(10)
  tab.click(night)
  tab.click("Begin the night")
  tab
}

pub fn click_bay(tab: BrowserTab, bay: Int) {
  tab.point_at(role(:img, "The attic"), 120.0 + 80.0 * F64(bay), 560.0)
  tab.pointer_down()
  tab.pointer_up()
}

// The bay that something is drawn in. Its transform begins "translate(X Y)".
pub fn bay_of(tab: BrowserTab, selector: Str) -> Int {
  transform = tab.attribute(css(selector), "transform") else panic("it has no transform")
  (x, _) = transform["translate(".size..].cut(' ')
  (((x.to_float() else panic("it has no x")) - 120.0) / 80.0).round().to_int_clamped()
}

// The drops of rain, and then those on the roof, in vessels, poured away and on the floor.
pub fn ledger(tab: BrowserTab) -> Text { tab.texts(css(".ledger dd")).join(" ") }
