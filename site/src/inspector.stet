// The panel in which one contact is studied.
import icons { Icon }
import widgets/tabs
import ./briefing { Briefing }
import ./close_up { CloseUp }
import ./contacts { Entry }
import ./desk
import ./diving
import ./ending
import ./expedition
import ./plane
import ./shop { Offer }

pub view Inspector() {
  <section class="panel" aria-label="The contact" tabindex="-1">
    <header class="row">
      <h2 id="studied">
        if desk.studied is some(entry) { "Contact {entry.number}" } else { "Find the gold" }
      </h2>
      <button
        class="ghost small end"
        disabled={desk.next_echo is none}
        data-tip="Mark the nearest echo that isn't a contact yet"
        on.click={if desk.next_echo is some(thing) { desk.study(thing) }}
      >
        "Next echo"
        <Icon name={icons.chevron_right}/>
      </button>
    </header>
    if desk.studied is some(entry) {
      <Looks key={entry.contact.thing} entry={entry}/>
      <Outcome entry={entry}/>
    } else {
      <Briefing/>
    }
  </section>
}

view Outcome(entry: Entry) {
  match entry.found {
    some(:cargo(cargo)) => <p id="outcome">
      "Raised: {cargo.label}, {cargo.worth.with_commas()} doubloons"
    </p>
    some(_) => <p id="outcome">"The diver found only rock."</p>
    none => if expedition.log.dives_left() > 0 {
      <button class="primary" on.click={diving.dive(entry)}>"Dive on it"</button>
    }
  }
  if expedition.log.dives_left() == 0 {
    if expedition.log.has_room_for(:dive) { <Offer extra={:dive}/> }
    <button class="primary" on.click={ending.finish()}>"No dives left: draw the chart"</button>
  }
}

// A tab for each pass that has seen the contact.
view Looks(entry: Entry) {
  // It opens on the pass that she measured last.
  var chosen: Size? = entry.contact.last_reading()?.pass

  // The pass whose ruler is in use. It stays up while others arrive, until the player tows again.
  var held: Size? = none

  task let_go {
    restart on expedition.log.passes.size

    @held = none
  }

  passes = entry.looks.keys()

  if passes.is_empty() { <p class="muted">"The sonar hasn't reached it yet."</p> }

  latest = passes.last() else return
  shown = passes.first_where(it => it == (@held else @chosen)) else latest

  <tabs.Tabs
    id="looks"
    aria-label="Passes that saw it"
    items={passes}
    selected={shown}
    on.select={(@chosen, @held) = (value, none)}
  >
    view label(pass) {
      if entry.looks.get(pass) is some(look) {
        "Pass {pass + 1} · {plane.bearing(look.pass.ahead())}"
      }
    }
  </tabs.Tabs>
  <tabs.Panel id="looks">
    if entry.looks.get(shown) is some(look) {
      saved = entry.contact.reading_on(shown)
      <CloseUp
        key={shown}
        thing={entry.contact.thing}
        pass={shown}
        sight={look}
        saved={saved}
        on.grab={@held = shown}
      />
    }
  </tabs.Panel>
}
