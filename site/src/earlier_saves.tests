// What earlier pages saved still opens. A save that's written out here has to go on being read as
// it is.
import test_tabs { css }
import ./logbook { Logbook }
import ./playing {
  atlas_wrecks, chart_color, dive, draw_charts, expect_closed, finish_towing, medal, open_game,
  page, pick, red_cross, sail_on, sail_to, text_of, wreck_summary,
}
import ./saves { charted, full_atlas, save_of }
import ./seabed { Layout, lay_out }
import ./voyage { Voyage }

with test_tabs

test "a field that an earlier page didn't save takes the value that it had then" {
  (text, layout, meters, purse) = each(
    (`{"site":2}`, Layout.original, 1200, 0),
    (`{"site":2,"is_original":false}`, Layout.varied, 600, 0),
    (`{"log":{"site":2},"purse":700}`, Layout.original, 1200, 700),
    (`{"log":{"site":2,"is_original":false},"purse":700}`, Layout.varied, 600, 700),
  )

  read = Voyage.read(text) else panic("an earlier page saved it")
  expect read.log.seabed() == lay_out(2, layout)
  expect read.log.meters_left() == meters
  expect read.purse == purse and read.atlas().is_empty()
}

// On wreck 4242, thing 8 is a gold chest at (82, 86.5), thing 10 is the bell and thing 20 is a
// rock.
const earlier_visit = `{"site":4242,"is_closed":false,`
  + `"passes":[{"from":{"x":75,"y":71},"to":{"x":105,"y":71},"tow":"low"}],`
  + `"contacts":[{"thing":10},{"thing":8,"reading":{"pass":0,"start":1620,"tip":1980}},`
  + `{"thing":20}],"dives":[{"thing":10,"passes_before":1},{"thing":20,"passes_before":1}]}`

test "a logbook from an earlier visit still names the same things" {
  tab = open_game(saved: earlier_visit)
  finish_towing()
  expect text_of(tab, ".gauges dd") == "1,170 m | 3 of 5 | 5,000"
  expect text_of(tab, ".contacts tbody tr") == "1 – – Ship's bell | 2 0.9 m – – | 3 – – Rock"
  expect not tab.is_visible("Dismiss")
  pick(tab, 82.0, 86.5)
  expect text_of(tab, "#studied") == "Contact 2"
}

test "an old logbook with a ruler on bare sand still opens, and that ruler gives no height" {
  tab = open_game(
    saved: `{"site":1,"passes":[{"from":{"x":15,"y":115},"to":{"x":135,"y":25},"tow":"low"},`
      + `{"from":{"x":110,"y":110},"to":{"x":155,"y":110},"tow":"low"}],`
      + `"contacts":[{"thing":6,"reading":{"pass":1,"start":2100,"tip":2560}},{"thing":5}],`
      + `"dives":[{"thing":5,"passes_before":2}],"is_closed":false}`
  )

  finish_towing()
  expect text_of(tab, ".gauges dd") == "1,005 m | 4 of 5 | 3,000"
  expect text_of(tab, ".contacts tbody tr") == "1 – 42 m – | 2 – 40 m Silver bars"
  expect not tab.is_visible("Dismiss")
  tab.click("Study contact 1")
  expect text_of(tab, "#reading")
    == "That isn't this contact's shadow. Lay the ruler again, or tow past from another side."
}

// Thing 8 is the chest at (69, 54).
const before_voyages = `{"site":37,"is_closed":false,`
  + `"passes":[{"from":{"x":15,"y":115},"to":{"x":135,"y":25},"tow":"low"}],`
  + `"contacts":[{"thing":8}],"dives":[{"thing":8,"passes_before":1}]}`

test "a logbook from before there were voyages keeps its seabed, and its haul starts the purse" {
  set_time_limit(120s)
  tab = open_game(saved: before_voyages)
  finish_towing()
  expect not tab.is_visible("Dismiss")
  expect text_of(tab, ".gauges dd, .prize small") == "1,050 m | 4 of 5 | 10,000 | ×3 600 kg"
  dive(tab, 79.0, 66.0)
  expect text_of(tab, "#outcome") == "Raised: Ship's bell, 5,000 doubloons"
  tab.reload()
  expect text_of(tab, ".gauges dd, .prize small") == "1,050 m | 3 of 5 | 15,000 | ×3 600 kg"
  sail_on(tab)
  expect text_of(tab, "#ship").starts_with("Wreck 38:")
  expect text_of(tab, ".gauges dd") == "450 m | 3 of 3 | 15,000"
}

// Things 8 and 10 are the chest at (69, 54) and the bell at (79, 66).
test "the atlas keeps the seabed of a logbook from before there were voyages" {
  tab = open_game(
    saved: `{"site":37,"dives":[{"thing":8,"passes_before":0},{"thing":10,"passes_before":0}]}`
  )

  sail_on(tab)
  tab.reload()
  tab.click("Atlas")
  expect text_of(tab, ".wrecks tbody tr") == "Wreck 37 Golden Plover 1 of 3 15,000 0 15,000"
  tab.click("Golden Plover: see the chart of wreck 37")
  places = [(68.7 + 1.8, 54.3), (79.0 + 1.8, 65.9), (76.4, 45.8), (58.8, 61.5)]
  expect places.map(((x, y)) => chart_color(tab, "#old-chart", x, y))
    == [medal, medal, red_cross, red_cross]
}

test "from a logbook that was begun before wrecks differed, she sails to the usual seabed" {
  var voyage = Voyage.read(`{"site":37,"is_closed":true}`) else panic("it's a logbook")
  expect not voyage.sail_to(37) and voyage.sail_to(36)
  expect voyage.log.seabed() == lay_out(36, :varied) and voyage.atlas()[0].layout() == :original
}

test "from an old logbook of the last wreck she comes to the first, where there's nothing to buy" {
  set_time_limit(120s)
  tab = open_game(saved: `{"site":9999,"is_closed":true}`)
  tab.click("Sail to the next wreck")
  expect wreck_summary(tab)
    == "Wreck 1: the Santa Marisol, lost in 1683 | 1,050 m | 5 of 5 | 0 | ×3 600 kg"
  last_step = ".panel ol > :last-child"
  expect text_of(tab, last_step) == "Dive on your best 5, and then draw the chart of your finds."
  sail_on(tab)
  expect text_of(tab, "#ship").starts_with("Wreck 2:")
  expect text_of(tab, last_step)
    .ends_with("Your purse can buy more dives and towing, for this wreck only.")
}

// She has raised the chest at (139, 80), and drawn wreck 1's chart.
const before_numbers = `{"purse":10000,"left_behind":[],"log":{"site":1,"is_closed":true,`
  + `"dives":[{"thing":9,"passes_before":0}]}}`

test "from a voyage that was saved before she could sail by number, she can" {
  tab = open_game(saved: before_numbers)
  expect_closed(tab, 1)
  sail_to(tab, "500")
  expect text_of(tab, "#ship, #purse") == "Wreck 500: the Estrella del Sur, lost in 1660 | 10,000"
}

test "a voyage that was saved before she could sail by number opens as it was" {
  tab = open_game(
    saved: `{"log":{"site":2,"is_original":false,"is_closed":true},"purse":700,"left_behind":`
      + `[{"site":1,"is_closed":true},{"site":9999,"is_closed":true}]}`
  )

  expect tab.count(css(".restart")) == 0 and text_of(tab, "#purse") == "700"
  tab.click("Atlas")
  expect atlas_wrecks(tab) == ["Wreck 2", "Wreck 1", "Wreck 9999"]
}

// At an ending, an earlier page's save has one wreck more than its atlas shows.
test "of a voyage that was saved without `long_ago`, just the wrecks that it names are closed" {
  text = save_of(charted(52), left_behind: full_atlas(), long_ago: none)
  expect not text.contains("long_ago")
  var voyage = Voyage.read(text) else panic("it's a voyage")
  for site in 2..=52 { expect not voyage.sail_to(site) }
  expect voyage.sail_to(1)
  voyage.close()
  for site in 1..=52 { expect not voyage.sail_to(site) }
}

test "a voyage that was saved with only its atlas opens as it was, and those wrecks stay closed" {
  set_time_limit(300s)
  tab = open_game(
    saved: save_of(Logbook(52), purse: 10_000, left_behind: full_atlas(), long_ago: none)
  )
  expect text_of(tab, "#ship, #purse") == "Wreck 52: the Estrella del Sur, lost in 1656 | 10,000"
  expect tab.count(css(".restart")) == 0
  tab.click("Atlas")
  expect atlas_wrecks(tab) == List.filled_by(50, it => "Wreck {51 - it}")
  tab.click("Close")
  draw_charts(tab, 50)
  expect text_of(tab, "#ship").starts_with("Wreck 101:")
  for site in [2, 51] { expect_closed(tab, site) }
}
