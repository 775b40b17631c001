import test_tabs { BrowserTab }
import ./helpers { line }
import ./plane { point }
import ./playing { open_game, text_of, towing_offer }
import ./saves { on_wreck }
import ./voyage { Voyage }

// Presses the button, and gives the ends of the pass that's then the last to be saved.
fn press(tab: BrowserTab) -> Text {
  tab.click("Tow a search line")
  voyage = Voyage.read(tab.stored(:local, "logbook") else "") else panic("a voyage is saved")
  Pass { from, to, .. } = voyage.log.passes.last() else panic("a pass has been towed")
  "({from.x}, {from.y}) to ({to.x}, {to.y})"
}

test "the next press tows the rest of a line that was cut short, even after a reload"
    with test_tabs {
  set_time_limit(120s)
  tab = open_game(saved: on_wreck(2, purse: 10_000))
  expect press(tab) == "(0, 133) to (240, 133)"
  expect press(tab) == "(0, 80) to (210, 80)"
  tab.click(towing_offer)
  expect press(tab) == "(210, 80) to (240, 80)" and text_of(tab, "#towing-left") == "170 m"
  expect press(tab) == "(0, 27) to (170, 27)"
  tab.reload()
  tab.click(towing_offer)
  expect press(tab) == "(170, 27) to (240, 27)"
  expect press(tab) == "(144, 160) to (144, 30)"
  expect text_of(tab, "#towing-left, #purse") == "0 m | 8,000"
}

test "each height keeps its own place in the pattern" with test_tabs {
  set_time_limit(120s)
  tab = open_game(saved: on_wreck(2, purse: 10_000))
  tab.click("High and wide")
  expect press(tab) == "(0, 120) to (240, 120)"
  expect press(tab) == "(0, 40) to (210, 40)"
  for _ in 0..3 { tab.click(towing_offer) }
  expect press(tab) == "(210, 40) to (240, 40)"
  expect press(tab) == "(120, 160) to (120, 0)"
  tab.click("Low and sharp")
  expect press(tab) == "(0, 133) to (240, 133)" and text_of(tab, "#towing-left") == "170 m"
}

test "once one height's pattern is finished, only the other height has a line to tow"
    with test_tabs {
  set_time_limit(120s)
  tab = open_game()
  tab.click("High and wide")
  for _ in 0..4 { _ = press(tab) }
  expect press(tab) == "(200, 160) to (200, 0)"
  expect text_of(tab, "#towing-left") == "90 m" and tab.is_disabled("Tow a search line")
  tab.click("Low and sharp")
  expect press(tab) == "(0, 133) to (90, 133)"
}

// Each meter of a pass that runs along a row or a column, by where it begins and ends.
fn stretches(pass: Pass) -> List<Pass> {
  List.filled_by(pass.meters(), it => {
    Pass.between(pass.place(F64(it)), pass.place(F64(it + 1)), pass.tow) else panic("it's 1 m long")
  })
}

type Meters = Int where 0 <= it <= 260

// She presses with this much towing left, or drags along the row at y = 133 or 120 by hand.
type Move = press(Tow, left: Meters) | drag(Tow, from: Meters, to: Meters)
type Moves = List<Move> where it.size <= 40

test "however they're cut short, search lines tow each meter of the pattern once, in order" (
  moves: Moves,
) {
  var towed = List<Pass>(), searched = Set<Pass>(), dragged = Set<Pass>()
  for move in moves {
    match move {
      :drag(tow, from, to) => {
        y = if tow == :low { 133.0 } else { 120.0 }
        pass = Pass.between(point(F64(from), y), point(F64(to), y), tow) else continue
        dragged.extend(stretches(pass))
        towed.push(pass)
      }
      :press(tow, left) => {
        meters = pattern(tow).flat_map(stretches)
        pass = next_line(towed, tow, left) else {
          expect left == 0 or meters.all(it => searched.has(it) or dragged.has(it))
          continue
        }

        // It skips nothing that hasn't been towed, and stops early only for want of towing.
        start = meters.find(stretches(pass)[0]) else panic("it begins on the pattern")
        expect meters[..start].all(it => searched.has(it) or dragged.has(it))
        expect meters[start..].starts_with(stretches(pass))
        expect pass.meters() == left
          or (pass.meters() < left and pattern(tow).any(it => it.to == pass.to))
        for stretch in stretches(pass) { expect searched.add(stretch) }
        towed.push(pass)
      }
    }
  }
}

test "a tab that missed another's search line doesn't tow it again" with test_tabs {
  tab = open_game(saved: on_wreck(2))
  expect press(tab) == "(0, 133) to (240, 133)"
  news = tab.stored(:local, "logbook")
  tab.store(:local, "logbook", on_wreck(2))
  tab.store(:local, "logbook", news, is_heard: false)
  expect press(tab) == "(0, 80) to (210, 80)"
}

test "in a logbook where a line was begun again, it goes on from the furthest that it got" {
  ends = each([210.0, 200.0, 200.0], [100.0, 210.0, 10.0])
  towed = [line(0.0, 133.0, 240.0, 133.0)] + ends.map(end => line(0.0, 80.0, end, 80.0))
  expect next_line(towed, :low, 200) == line(210.0, 80.0, 240.0, 80.0)
}
