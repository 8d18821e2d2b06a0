// Steps and questions that the page's tests share.
import test_tabs { BrowserTab, css }

pub fn seated(tab: BrowserTab) -> Int { tab.count(css(".guest.seated")) }
pub fn waiting(tab: BrowserTab) -> Int { tab.count(css(".guest:not(.seated)")) }
