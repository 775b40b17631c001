// A tab that's behind another.
import test_tabs { css, wait }
import ./helpers { line }
import ./logbook { Logbook }
import ./playing { atlas_wrecks, dive_offer, draw_chart, open_game, pick, text_of }
import ./saves { charted, first_ending, on_wreck, one_chest_up, save_of }

with test_tabs

const toast: Text = css(".toast")

// She has towed from (125, 95) to (155, 95) and marked thing 9, which on wreck 1 is a gold chest.
fn marked_on(site: SiteNumber) -> Logbook {
  var marked = Logbook(site)
  expect marked.tow(line(125.0, 95.0, 155.0, 95.0))
  marked.mark(9)
  marked
}

// A browser may freeze a hidden tab in the middle of a descent, for as long as it likes.
test "a dive that's under way isn't made on a wreck that another tab has sailed to since" {
  tab = open_game(saved: save_of(marked_on(1)))
  tab.click("Study contact 1")
  tab.click("Dive on it")
  tab.store(:local, "logbook", save_of(marked_on(2)))
  wait(2s)
  expect text_of(tab, "#dives-left, #purse") == "3 of 3 | 0"
  expect tab.is_visible("That dive is off, because of what's been done in another tab.")
}

test "nothing that's done in a tab that's behind changes a later logbook, open or closed" {
  set_time_limit(300s)
  control = each(
    "Map",
    "Tow a search line",
    "Next echo",
    "Ruler",
    "Dive on it",
    "End the search",
    "Sail to the next wreck",
  )
  tab = open_game(saved: save_of(marked_on(1)))
  wait(1s)
  tab.click("Study contact 1")
  if control == "End the search" { tab.click("Draw the chart") }
  if control == "Sail to the next wreck" { draw_chart(tab) }

  var later = marked_on(2)
  if each(false, true) { later.close() }
  text = save_of(later, purse: 9000)
  tab.store(:local, "logbook", text, is_heard: false)
  match control {
    "Map" => playing.tow(tab, 180.0, 100.0, 190.0, 100.0)
    "Ruler" => playing.measure(tab, 4.0, 7.0)
    else => tab.click(control)
  }

  wait(2s)
  expect tab.stored(:local, "logbook") == text
  expect text_of(tab, "#ship").starts_with("Wreck 2:")
}

test "a tab that only missed another's pass on the same wreck still makes its dive" {
  tab = open_game()
  playing.tow(tab, 125.0, 95.0, 155.0, 95.0)
  pick(tab, 139.0, 80.0)
  seen = tab.stored(:local, "logbook")
  tab.click("Tow a search line")
  news = tab.stored(:local, "logbook")
  tab.store(:local, "logbook", seen)
  tab.store(:local, "logbook", news, is_heard: false)
  expect text_of(tab, "#towing-left") == "1,020 m"
  tab.click("Dive on it")
  wait(2s)
  expect text_of(tab, ".gauges dd") == "780 m | 4 of 5 | 10,000"
}

test "sailing on from an ending that she has left only catches the tab up, with no toast" {
  tab = open_game(saved: first_ending())
  news = save_of(Logbook(500), left_behind: [charted(1)])
  tab.store(:local, "logbook", news, is_heard: false)
  tab.click("Sail to the next wreck")
  expect text_of(tab, "#ship").starts_with("Wreck 500:")
  expect tab.count(toast) == 0 and tab.stored(:local, "logbook") == news
}

test "a question that's left open doesn't end a search that another tab has begun since" {
  (first, second) = (open_game(), open_game())
  first.click("Draw the chart")
  playing.sail_on(second)
  first.click("End the search")
  expect first.is_visible("Tow a search line")
}

test "a tab that missed the news buys nothing with spent money, or for a later wreck" {
  tab = open_game(saved: on_wreck(2, purse: 3000))
  (wreck, money, reason) = each(
    (2, 500, "It costs 2,500, and you have 500."),
    (3, 3000, "That search has been ended in another tab."),
  )

  tab.store(:local, "logbook", on_wreck(wreck, purse: money), is_heard: false)
  tab.click(dive_offer)
  expect tab.is_visible("Nothing was bought. {reason}")
  tab.reload()
  expect text_of(tab, "#dives-left, #purse") == "3 of 3 | {money.with_commas()}"
}

const behind = "That trip is off, because of what's been done in another tab."

test "another tab follows her, and one that's behind doesn't sail" {
  set_time_limit(120s)
  (first, second) = (open_game(saved: one_chest_up()), open_game())
  playing.sail_to(first, "500")
  expect text_of(second, "#ship").starts_with("Wreck 500:")
  if each(false, true) { draw_chart(first) }
  (news, charts) = (first.stored(:local, "logbook"), first.count(css("#chart")))

  // The second tab is taken back to wreck 1's ending, and doesn't hear the news again.
  second.store(:local, "logbook", one_chest_up())
  second.store(:local, "logbook", news, is_heard: false)
  playing.sail_to(second, "20")
  expect second.is_visible(behind) and second.stored(:local, "logbook") == news
  first.reload()
  for tab in [first, second] {
    expect text_of(tab, "#ship").starts_with("Wreck 500:")
    tab.click("Atlas")
    expect atlas_wrecks(tab).join(" | ")
      == if charts == 0 { "Wreck 1" } else { "Wreck 500 | Wreck 1" }
  }
}

test "a tab is behind even if the voyage has come round to the same wreck's ending" {
  tab = open_game(saved: one_chest_up())
  news = save_of(charted(1), left_behind: [charted(7)])
  tab.store(:local, "logbook", news, is_heard: false)
  playing.sail_to(tab, "20")
  expect tab.is_visible(behind) and tab.count(toast) == 1
  expect tab.stored(:local, "logbook") == news
  tab.click("Sail there")
  expect text_of(tab, "#ship").starts_with("Wreck 20:")
}
