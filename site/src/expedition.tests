import test_tabs { open_tab, wait }
import ./helpers { line }
import ./logbook { Logbook }
import ./playing { draw_chart, finish_towing, open_game, pick, text_of }
import ./saves { on_wreck, save_of }

with test_tabs

// This is written out, since it has to go on being read as it is. On wreck 4242, thing 8 is a gold
// chest at (82, 86.5), thing 10 is the bell and thing 20 is a rock.
const earlier_visit = `{"site":4242,"is_closed":false,`
  + `"passes":[{"from":{"x":75,"y":71},"to":{"x":105,"y":71},"tow":"low"}],`
  + `"contacts":[{"thing":10},{"thing":8,"reading":{"pass":0,"start":1620,"tip":1980}},`
  + `{"thing":20}],"dives":[{"thing":10,"passes_before":1},{"thing":20,"passes_before":1}]}`

test "a logbook from an earlier visit still names the same things" {
  tab = open_game(saved: earlier_visit)
  finish_towing()
  expect text_of(tab, ".gauges dd") == "1,170 m | 3 of 5 | 5,000"
  expect text_of(tab, ".contacts tbody tr") == "1 – – Ship's bell | 2 0.9 m – – | 3 – – Rock"
  pick(tab, 82.0, 86.5)
  expect text_of(tab, "#studied") == "Contact 2"
}

// Thing 8 is the chest at (69, 54).
const before_voyages = `{"site":37,"is_closed":false,`
  + `"passes":[{"from":{"x":15,"y":115},"to":{"x":135,"y":25},"tow":"low"}],`
  + `"contacts":[{"thing":8}],"dives":[{"thing":8,"passes_before":1}]}`

test "a logbook from before there were voyages keeps its seabed, and its haul starts the purse" {
  set_time_limit(120s)
  tab = open_game(saved: before_voyages)
  finish_towing()
  expect not tab.is_visible(notice)
  expect text_of(tab, ".gauges dd, .prize small") == "1,050 m | 4 of 5 | 10,000 | ×3 600 kg"
  playing.dive(tab, 79.0, 66.0)
  expect text_of(tab, "#outcome") == "Raised: Ship's bell, 5,000 doubloons"
  tab.reload()
  expect text_of(tab, ".gauges dd, .prize small") == "1,050 m | 3 of 5 | 15,000 | ×3 600 kg"
  playing.sail_on(tab)
  expect text_of(tab, "#ship").starts_with("Wreck 38:")
  expect text_of(tab, ".gauges dd") == "450 m | 3 of 3 | 15,000"
}

test "the first wreck follows the last" {
  tab = open_game(saved: `{"site":9999,"is_closed":true}`)
  tab.click("Sail to the next wreck")
  expect text_of(tab, "#ship") == "Wreck 1: the Santa Marisol, lost in 1683"
}

// She has towed from (125, 95) to (155, 95) and marked thing 9, which on wreck 1 is a gold chest.
fn marked_on(site: SiteNumber) -> Logbook {
  var marked = Logbook(site)
  expect marked.tow(line(125.0, 95.0, 155.0, 95.0))
  marked.mark(9)
  marked
}

// A browser may freeze a hidden tab in the middle of a descent, for as long as it likes.
test "a dive that's under way isn't made on a wreck that another tab has sailed to since" {
  tab = open_game(saved: save_of(marked_on(1)))
  tab.click("Study contact 1")
  tab.click("Dive on it")
  tab.store(:local, "logbook", save_of(marked_on(2)))
  wait(2s)
  expect text_of(tab, "#dives-left, #purse") == "3 of 3 | 0"
  expect tab.is_visible("That dive is off, because of what's been done in another tab.")
}

test "nothing that's done in a tab that's behind changes a later logbook, open or closed" {
  set_time_limit(300s)
  control = each(
    "Map",
    "Tow a search line",
    "Next echo",
    "Ruler",
    "Dive on it",
    "End the search",
    "Sail to the next wreck",
  )
  tab = open_game(saved: save_of(marked_on(1)))
  wait(1s)
  tab.click("Study contact 1")
  if control == "End the search" { tab.click("Draw the chart") }
  if control == "Sail to the next wreck" { draw_chart(tab) }

  var later = marked_on(2)
  if each(false, true) { later.close() }
  text = save_of(later, purse: 9000)
  tab.store(:local, "logbook", text, is_heard: false)
  match control {
    "Map" => playing.tow(tab, 180.0, 100.0, 190.0, 100.0)
    "Ruler" => playing.measure(tab, 4.0, 7.0)
    else => tab.click(control)
  }

  wait(2s)
  expect tab.stored(:local, "logbook") == text
  expect text_of(tab, "#ship").starts_with("Wreck 2:")
}

const cut_off = `{"site":37,"passes":[{"fro`
const notice = "The saved expedition couldn't be read, so it has started again."

test "a logbook that was cut off gets a notice, and its text is kept" {
  set_time_limit(120s)
  tab = open_game(saved: cut_off)
  expect text_of(tab, "#ship").starts_with("Wreck 1:")
  expect tab.is_visible(notice)
  tab.click("Dismiss")
  finish_towing()
  tab.click("Next echo")
  tab.reload()
  expect not tab.is_visible(notice) and tab.is_visible("Study contact 1")
  expect tab.stored(:local, "logbook.unread") == cut_off
}

test "whatever can't be read is kept, and the notice stays just until it's dismissed" {
  set_time_limit(300s)
  twice_marked = `{"site":2,"contacts":[{"thing":8},{"thing":8}]}`
  in_debt = on_wreck(2, purse: -500)
  (text, does_tow) = (each(cut_off, "", `{"site":0}`, twice_marked, in_debt), each(false, true))
  tab = open_game(saved: text)
  if does_tow { tab.click("Tow a search line") }
  expect tab.is_visible(notice)
  tab.reload()
  expect tab.is_visible(notice)
  kept_under = if does_tow { "logbook.unread" } else { "logbook" }
  expect tab.stored(:local, kept_under) == text

  tab.click("Dismiss")
  expect not tab.is_visible(notice)
  tab.reload()
  expect not tab.is_visible(notice)
  expect text_of(tab, "#towing-left") == if does_tow { "810 m" } else { "1,050 m" }
  expect tab.stored(:local, kept_under) == text
}

test "a logbook that's spoiled while the page is open is kept too, whether or not the tab hears" {
  tab = open_game()
  tab.store(:local, "logbook", cut_off, is_heard: each(true, false))
  tab.click("Tow a search line")
  expect tab.is_visible(notice)
  expect tab.stored(:local, "logbook.unread") == cut_off
}

test "two tabs share the notice, and dismissing it in one keeps what the other has done" {
  tab = open_game(saved: cut_off)
  other = open_tab("/")
  other.click("Tow a search line")
  expect tab.is_visible(notice) and other.is_visible(notice)
  tab.click("Dismiss")
  expect not other.is_visible(notice)
  expect text_of(other, "#towing-left") == "810 m"
}

test "with full storage, the notice can be dismissed, and the text waits for room to be copied" {
  tab = open_game(saved: cut_off)
  tab.set_storage_full(true)
  tab.click("Dismiss")
  tab.click("Tow a search line")
  expect not tab.is_visible(notice)
  expect tab.stored(:local, "logbook") == cut_off

  tab.set_storage_full(false)
  tab.click("Tow a search line")
  expect not tab.is_visible(notice) and text_of(tab, "#towing-left") == "570 m"
  expect tab.stored(:local, "logbook.unread") == cut_off
}

test "a second unreadable logbook gets its own notice, and doesn't replace the first" {
  tab = open_game(saved: cut_off)
  tab.click("Dismiss")
  tab.click("Tow a search line")
  tab.store(:local, "logbook", "[")
  tab.click("Dismiss")
  tab.click("Tow a search line")
  expect tab.stored(:local, "logbook.unread") == cut_off
  expect tab.stored(:local, "logbook.unread.2") == "["
}

test "a first visit and a logbook that can be read get no notice" {
  tab = each(open_game(), open_game(saved: on_wreck(2)), open_game(saved: earlier_visit))
  expect not tab.is_visible(notice)
  tab.click("Tow a search line")
  expect not tab.is_visible(notice) and tab.stored(:local, "logbook.unread") is none
}
