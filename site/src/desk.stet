// The contacts, and which of them the player is studying.
import widgets/toasts
import ./contacts { Entry }
import ./expedition
import ./plane { Point }
import ./seabed
import ./sweep

var selected: Size? = none

pub live entries = contacts.entries(expedition.log, expedition.bottom, sweep.sightings)
pub live studied: Entry? = @entries.first_where(entry => entry.contact.thing == @selected)

pub live next_echo = contacts.next_echo(
  expedition.log,
  expedition.bottom,
  sweep.sightings,
  @studied?.at else plane.middle,
)

// Where the hull is, once the sonar has heard it.
pub live wreck: Point? = if sweep.sightings.any(it => it.thing == seabed.hull) {
  expedition.bottom.sinking_point
} else {
  none
}

pub fn study(thing: Size) {
  expedition.mark(thing)
  @selected = thing
}

pub fn point_at(place: Point, slack: F64) {
  thing = contacts.pick(expedition.bottom, sweep.sightings, place, slack) else {
    toasts.show("No echo there. Pick a bright spot with a shadow, or drag to tow.", duration: 3s)
    return
  }

  match expedition.bottom.things[thing].shape {
    :hull => toasts.show("That's her hull, and it's empty. The cargo spilled as she sank.")
    :reef(_) => toasts.show("That's a reef. Tow on its far side to see what its shadow hides.")
    else => study(thing)
  }
}
