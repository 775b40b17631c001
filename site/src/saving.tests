// A save that can't be read, and its notice.
import test_tabs { open_tab }
import ./playing { finish_towing, open_game, text_of }
import ./saves { on_wreck }

with test_tabs

const cut_off = `{"site":37,"passes":[{"fro`
const notice = "The saved expedition couldn't be read, so it has started again."

test "a logbook that was cut off gets a notice, and its text is kept" {
  set_time_limit(120s)
  tab = open_game(saved: cut_off)
  expect text_of(tab, "#ship").starts_with("Wreck 1:")
  expect tab.is_visible(notice)
  tab.click("Dismiss")
  finish_towing()
  tab.click("Next echo")
  tab.reload()
  expect not tab.is_visible(notice) and tab.is_visible("Study contact 1")
  expect tab.stored(:local, "logbook.unread") == cut_off
}

test "whatever can't be read is kept, and the notice stays just until it's dismissed" {
  set_time_limit(300s)
  twice_marked = `{"site":2,"contacts":[{"thing":8},{"thing":8}]}`
  in_debt = on_wreck(2, purse: -500)
  (text, does_tow) = (each(cut_off, "", `{"site":0}`, twice_marked, in_debt), each(false, true))
  tab = open_game(saved: text)
  if does_tow { tab.click("Tow a search line") }
  expect tab.is_visible(notice)
  tab.reload()
  expect tab.is_visible(notice)
  kept_under = if does_tow { "logbook.unread" } else { "logbook" }
  expect tab.stored(:local, kept_under) == text

  tab.click("Dismiss")
  expect not tab.is_visible(notice)
  tab.reload()
  expect not tab.is_visible(notice)
  expect text_of(tab, "#towing-left") == if does_tow { "810 m" } else { "1,050 m" }
  expect tab.stored(:local, kept_under) == text
}

test "a logbook that's spoiled while the page is open is kept too, whether or not the tab hears" {
  tab = open_game()
  tab.store(:local, "logbook", cut_off, is_heard: each(true, false))
  tab.click("Tow a search line")
  expect tab.is_visible(notice)
  expect tab.stored(:local, "logbook.unread") == cut_off
}

test "two tabs share the notice, and dismissing it in one keeps what the other has done" {
  tab = open_game(saved: cut_off)
  other = open_tab("/")
  other.click("Tow a search line")
  expect tab.is_visible(notice) and other.is_visible(notice)
  tab.click("Dismiss")
  expect not other.is_visible(notice)
  expect text_of(other, "#towing-left") == "810 m"
}

test "with full storage, the notice can be dismissed, and the text waits for room to be copied" {
  tab = open_game(saved: cut_off)
  tab.set_storage_full(true)
  tab.click("Dismiss")
  tab.click("Tow a search line")
  expect not tab.is_visible(notice)
  expect tab.stored(:local, "logbook") == cut_off

  tab.set_storage_full(false)
  tab.click("Tow a search line")
  expect not tab.is_visible(notice) and text_of(tab, "#towing-left") == "570 m"
  expect tab.stored(:local, "logbook.unread") == cut_off
}

test "a second unreadable logbook gets its own notice, and doesn't replace the first" {
  tab = open_game(saved: cut_off)
  tab.click("Dismiss")
  tab.click("Tow a search line")
  tab.store(:local, "logbook", "[")
  tab.click("Dismiss")
  tab.click("Tow a search line")
  expect tab.stored(:local, "logbook.unread") == cut_off
  expect tab.stored(:local, "logbook.unread.2") == "["
}

test "a first visit and a logbook that can be read get no notice" {
  old_logbook = `{"site":37}`
  tab = each(open_game(), open_game(saved: on_wreck(2)), open_game(saved: old_logbook))
  expect not tab.is_visible(notice)
  tab.click("Tow a search line")
  expect not tab.is_visible(notice) and tab.stored(:local, "logbook.unread") is none
}
