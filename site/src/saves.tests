// Saves for tests to start from. Those that pin an earlier page's form are written out instead.
import json { Json }
import ./finds
import ./helpers { line }
import ./logbook { Logbook }
import ./seabed { SiteNumber }

// Unlike a Voyage, this may break the rules. Its fields are in another order too, so a test can
// tell if the page has saved it again.
data Save { purse: Int, log: Logbook, left_behind: List<Logbook>, long_ago: List<Int>? }
Save is Json

// With none for `long_ago`, the save doesn't have that field.
pub fn save_of(
  log: Logbook,
  purse: Int = 0,
  left_behind: List<Logbook> = [],
  long_ago: List<Int>? = some([]),
) -> Text {
  json.encode(Save { purse, log, left_behind, long_ago })
}

// The logbook of a wreck whose chart she has drawn, after diving on these things.
pub fn charted(site: SiteNumber, dives: [Size] = []) -> Logbook {
  var log = Logbook(site)
  for thing in dives {
    log.mark(thing)
    expect log.dive(thing)
  }

  log.close()
  log
}

// The atlas that she has after charting wrecks 1 to 51 in order.
pub fn full_atlas() -> List<Logbook> { List.filled_by(50, it => charted(SiteNumber(51 - it))) }

// She's at wreck 1's ending, with what these dives raised. Things 8 and 9 are gold chests.
pub fn first_ending(dives: [Size] = []) -> Text {
  log = charted(1, dives: dives)
  save_of(log, purse: finds.haul(log, log.seabed()))
}

// She has raised the chest at (139, 80), for 10,000.
pub fn one_chest_up() -> Text { first_ending(dives: [9]) }

// She has just reached a wreck, and the boat has towed its first pass. Wreck 2 has gold chests at
// (91, 117), (97, 115) and (103, 115).
pub fn on_wreck(site: SiteNumber, purse: Int = 0) -> Text {
  var log = Logbook(site)
  expect log.tow(line(15.0, 115.0, 135.0, 25.0))
  save_of(log, purse: purse)
}
