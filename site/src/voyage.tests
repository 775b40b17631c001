import ./helpers { line }
import ./saves { charted, save_of }
import ./seabed { Layout, lay_out }

// Things are picked from a few, so that a second dive on one is likely. The last isn't on any site.
const picks: List<Size> = [2, 4, 6, 8, 10, 12, 18, 40, 900]

type Pick = Int where 0 <= it <= 8
type Length = Int where 1 <= it <= 240

// So are wrecks, so that she's likely to ask for one that she has charted, or to come up to it.
const ports: List<SiteNumber> = [1, 2, 3, 4, 5, 500, 501, 9998, 9999]

type Step =
  | tow(Length)
  | dive(Pick)
  | buy(Extra)
  | buy_for_last(Extra)
  | close
  | sail_on
  | sail_to(Pick)
  | reload

type Steps = List<Step> where it.size <= 60

const worths: List<Int> = [100, 800, 3000, 10_000, 5000, 20, 200]

test "the purse, the allowances and the atlas agree with a ledger that's kept by hand" (
  steps: Steps,
) {
  var voyage = Voyage(), ledger = List<Int>()
  var site = 1, is_open = true, dived = Set<Size>()
  var layout = Layout.original, meters = 1200, towed = 150, dives = 5
  var closed = List<Int>(), last_site = 1

  // She raises a chest on the first wreck, so that there's money to spend on the second.
  opening: List<Step> = [:dive(3), :close, :sail_on]
  for step in opening + steps {
    var bound_for: Int? = none
    match step {
      :tow(length) => {
        voyage.tow(line(0.0, 9.0, F64(length), 9.0))
        if is_open and towed + length <= meters { towed += length }
      }
      :dive(pick) => {
        thing = picks[pick]
        voyage.mark(thing)
        is_made = is_open and dived.size < dives and dived.add(thing)
        expect voyage.dive(thing) == is_made
        if is_made and lay_out(site, layout).things.get(thing)?.shape is some(:cargo(cargo)) {
          ledger.push(worths[Int(cargo)])
        }
      }
      :buy(extra) => {
        (price, has_room) = if extra == :dive { (2500, dives < 5) } else { (1000, meters < 1200) }
        is_sold = is_open and has_room and ledger.sum() >= price
        expect (make_move(edit voyage, site, it => it.buy(extra)) is some(none)) == is_sold
        if is_sold {
          ledger.push(-price)
          if extra == :dive { dives += 1 } else { meters += 200 }
        }
      }
      :buy_for_last(extra) => expect make_move(edit voyage, last_site, it => it.buy(extra)) is none
      :close => {
        voyage.close()
        if is_open { closed.insert(0, site) }
        is_open = false
      }
      :sail_on => {
        voyage.sail_on()
        upward = List.filled_by(60, it => (site + it) % 9999 + 1)
        if not is_open { bound_for = upward.first_where(it => not closed.has(it)) }
      }
      :sail_to(pick) => {
        before = copy voyage
        if not is_open and not closed.has(ports[pick]) { bound_for = ports[pick] }
        expect voyage.sail_to(ports[pick]) == (bound_for is not none)
        expect bound_for is not none or voyage == before
      }
      :reload => voyage = Voyage.read(json.encode(voyage)) else panic("a voyage has to read back")
    }

    if bound_for is some(next) {
      (last_site, site, is_open, dived) = (site, next, true, Set())
      (layout, meters, towed, dives) = (:varied, 600, 150, 3)
    }

    expect voyage.purse == ledger.sum() and voyage.log.site == site
    expect voyage.atlas().map(it => it.site) == closed
    expect (voyage.log.meters_left(), voyage.log.dives_left())
      == (meters - towed, dives - dived.size)
  }
}

fn on_second_wreck(purse: Size) -> Voyage { Voyage { log: arrive_at(2), purse } }

test "a purchase may take the last doubloon, but there's no credit" {
  (extra, price) = each((Extra.towing, 1000), (Extra.dive, 2500))
  var short = on_second_wreck(price - 1), enough = on_second_wreck(price)
  expect short.buy(extra) == :too_poor and short == on_second_wreck(price - 1)
  expect enough.buy(extra) is none and enough.purse == 0
}

test "a saved voyage that's in debt isn't read" {
  expect Voyage.read(save_of(Logbook(2))) is not none
  expect Voyage.read(save_of(Logbook(2), purse: -1)) is none
  expect Voyage.read(`{"site":2,"is_original":false,"dives_bought":1}`) is none
}

test "the atlas keeps the last 50 charts, and dropping one leaves the purse alone" {
  var voyage = Voyage()
  expect voyage.atlas().is_empty()
  voyage.mark(8)
  expect voyage.dive(8)
  for site in 1..=53 {
    voyage.close()
    listed = List.filled_by(min(site, 50), index => site - index)
    expect voyage.atlas().map(it => it.site) == listed
    voyage.sail_on()
    voyage = Voyage.read(json.encode(voyage)) else panic("a voyage has to read back")
    expect voyage.atlas().map(it => it.site) == listed and voyage.purse == 10_000
  }
}

test "the atlas carries on from the last wreck to the first" {
  var voyage = Voyage { log: arrive_at(9999), purse: 0 }
  for _ in 0..2 {
    voyage.close()
    voyage.sail_on()
  }

  expect Voyage.read(json.encode(voyage))?.atlas().map(it => it.site) == [1, 9999]
}

test "a saved voyage whose atlas has an open search, or the wreck that she's on, isn't read" {
  (past, is_read) = each((charted(4), true), (Logbook(4), false), (charted(5), false))
  text = save_of(Logbook(5), left_behind: [past])
  expect (Voyage.read(text) is not none) == is_read
}

test "a saved voyage may have its charts in any order, but not two of one wreck" {
  (oldest, is_read) = each((9, true), (700, false))
  text = save_of(Logbook(5), left_behind: [charted(700), charted(2), charted(oldest)])
  expect (Voyage.read(text) is not none) == is_read
}

// She has drawn wreck 1's chart, and then each of these.
fn after_charting(sites: [SiteNumber]) -> Voyage {
  var voyage = Voyage()
  voyage.close()
  for site in sites {
    expect voyage.sail_to(site)
    voyage.close()
  }

  voyage
}

test "every number gives the same wreck, whether she asks for it or comes to it in order" {
  set_time_limit(120s)
  var in_order = Voyage()
  for site in 2..=site_count {
    in_order.close()
    in_order.sail_on()
    var direct = after_charting([])
    expect direct.sail_to(site) and direct.log == in_order.log
  }

  // That was the last of them.
  in_order.close()
  ended = copy in_order
  in_order.sail_on()
  expect in_order.next_site() is none and in_order == ended
  for site in 1..=site_count { expect not in_order.sail_to(site) }
}

test "sailing on passes over the wrecks that she has charted, and round from the last" {
  var voyage = after_charting([501, 2, 9999, 500, 499])
  voyage.sail_on()
  expect voyage.log.site == 502
  voyage.close()
  expect voyage.sail_to(9998)
  voyage.close()
  voyage.sail_on()
  expect voyage.log.site == 3
  expect voyage.atlas().map(it => it.site) == [9998, 502, 499, 500, 9999, 2, 501, 1]
}

test "a wreck is still closed at the moment that its chart leaves the atlas, and afterward" {
  var voyage = after_charting(List.filled_by(49, it => SiteNumber(100 - it)))
  expect not voyage.sail_to(1) and voyage.sail_to(9999)
  voyage.close()
  expect not voyage.sail_to(100) and not voyage.sail_to(1)
  voyage.sail_on()
  expect voyage.log.site == 2 and Voyage.read(json.encode(voyage)) == voyage
  expect voyage.atlas().size == 50 and voyage.atlas().last()?.site == 100
  voyage.close()
  expect not voyage.sail_to(100) and not voyage.sail_to(1)
}

// A leg sails on 55 times, which empties the atlas of all before it, or asks for one of the ports.
type Legs = List<Pick?> where it.size <= 8

test "however long the voyage is, she never comes to a wreck twice" (legs: Legs) {
  var voyage = Voyage(), visited = Set.of([1])
  for leg in legs {
    for _ in 0..(if leg is none { 55 } else { 1 }) {
      voyage.close()
      if leg is some(pick) {
        expect voyage.sail_to(ports[pick]) == visited.add(ports[pick])
      } else {
        voyage.sail_on()
        expect visited.add(voyage.log.site)
      }
    }

    voyage = Voyage.read(json.encode(voyage)) else panic("a voyage has to read back")
  }
}
