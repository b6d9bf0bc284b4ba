// Reading what a tab shows.
import test_tabs { BrowserTab, css }

// A time has a narrow space before its AM or PM, which is easier to compare as a plain one.
pub fn texts(tab: BrowserTab, selector: Literal) -> List<Text> {
  tab.texts(css(selector)).map(text => text.replace("\u{202f}", " "))
}

pub fn style_of(tab: BrowserTab, selector: Str) -> Text {
  tab.attribute(css(selector), "style") else ""
}
