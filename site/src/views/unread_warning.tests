import test_tabs { BrowserTab, css, open_blank_tab, open_tab }
import ../helpers { open_small_class, press_each, saved }

with test_tabs

fn open_damaged(text: Str) -> BrowserTab {
  tab = open_blank_tab()
  tab.store(:local, "gradebook", text)
  tab.visit("/")
  tab
}

fn is_warning(tab: BrowserTab) -> Bool { tab.has_text(css(".app"), "couldn't be read") }

fn downloaded(tab: BrowserTab, button: Str = "Download") -> Text? {
  tab.click(button)
  (try tab.downloads().last()).body.utf8().map(it => Text(it))
}

test "the warning and its download outlast a change and a reload, until it's dismissed" {
  tab = open_damaged("damaged")
  expect tab.is_visible("Biology (sample)") and tab.has_text(css(".alert"), "couldn't be read")
  press_each(tab, "9 enter")
  expect is_warning(tab) and saved(tab) != "damaged"
  tab.reload()
  expect is_warning(tab) and downloaded(tab) == "damaged"
  tab.click("Dismiss")
  expect not is_warning(tab) and tab.is_focused(css("#sheet"))
  tab.reload()
  expect not is_warning(tab) and tab.stored(:local, "gradebook.unread") == "damaged"
}

test "the download is just what was stored, before a change and after it, even with no room" {
  text = each("", "\u{feff} Zoë\r\n\t🙂\n", `{"books": [], "next_id": 1}`)
  tab = open_damaged(text)
  tab.set_storage_full(each(false, true))
  expect downloaded(tab) == text and tab.is_focused(css("#sheet"))
  tab.press("m")
  expect downloaded(tab) == text
}

test "a warning that's dismissed before any change stays away after one" {
  tab = open_damaged("damaged")
  tab.click("Dismiss")
  tab.reload()
  expect not is_warning(tab) and saved(tab) == "damaged"
  tab.press("m")
  expect not is_warning(tab)
  tab.reload()
  expect not is_warning(tab)
}

test "dismissing one loss doesn't hide the next, even if it looks the same" {
  tab = open_damaged("damaged")
  tab.click("Dismiss")
  tab.press("m")
  next = each("damaged", "worse")
  tab.store(:local, "gradebook", next, is_heard: false)
  tab.reload()
  tab.press("e")
  tab.reload()
  expect downloaded(tab) == next
}

test "two losses each have a download" {
  tab = open_damaged("damaged")
  tab.press("m")
  tab.store(:local, "gradebook", "worse")
  tab.press("e")
  tab.reload()
  expect downloaded(tab, button: "Download 1 of 2") == "damaged"
  expect downloaded(tab, button: "Download 2 of 2") == "worse"
}

test "every tab offers the latest text, and one can dismiss it for all" {
  tab = open_small_class()
  expect not is_warning(tab)
  tab.store(:local, "gradebook", "damaged")
  tab.store(:local, "gradebook", "worse")
  other = open_tab("/")
  expect downloaded(tab) == "worse"
  other.press("m")
  expect is_warning(tab) and is_warning(other)
  other.click("Dismiss")
  expect not is_warning(tab)
}
