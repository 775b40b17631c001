// How to play.
import widgets/dialog
import ./cargo { Cargo }
import ./expedition
import ./plane
import ./ship

pub view Briefing() {
  <p id="story">
    "The "
    <i>{ship.name(expedition.site)}</i>
    " sank somewhere below, with {expedition.manifest.gold().count} chests of gold. "
    "The current runs toward {plane.bearing(expedition.bottom.current)}, "
    "and it strewed her cargo among the rocks."
  </p>
  <ol>
    <li>
      <b>"Drag across the sea"</b>
      " to tow the sonar. It paints the seabed on both sides, but not straight beneath it."
    </li>
    <li>
      <b>"Follow the trail."</b>
      " Heavy things lie near the wreck, and light things far down the current."
    </li>
    <li>
      <b>"Pick a bright spot"</b>
      " and measure its shadow. Many things look like a gold chest from above, "
      "but a chest is square and about {Cargo.gold.height} m tall."
    </li>
    <li>
      <b>"Dive on your best {expedition.log.dive_allowance()},"</b>
      " and then draw the chart of your finds."
      if expedition.log.has_room_for(:dive) or expedition.log.has_room_for(:towing) {
        " Your purse can buy more dives and towing, for this wreck only."
      }
    </li>
  </ol>
}

pub view Help() {
  var is_open = false

  <button class="ghost" on.click={@is_open = true}>"How to play"</button>
  if @is_open {
    <dialog.Dialog aria-label="How to play" on.close={@is_open = false}>
      <div class="stack">
        <h2>"How to play"</h2>
        <Briefing/>
        <p class="muted">
          "Tow high to search, and low to identify. "
          "A shadow reads best about halfway out to the edge of the strip. "
          "One that's close to the track, runs out of the picture, ends on something else "
          "or isn't cast by the very top gives only a least height, so tow past again to be sure. "
          "Scroll or pinch to zoom, and drag with Shift to pan. "
          "Without a pointer, press Enter on the map and steer with the arrows. "
          "Escape drops a line that you're plotting."
        </p>
        <button class="primary" on.click={@is_open = false}>"Close"</button>
      </div>
    </dialog.Dialog>
  }
}
