// A game in which the player sweeps a seabed with a side-scan sonar, and reads the shadows to tell
// a wreck's cargo from rocks.
import widgets/dialog
import widgets/toasts
import widgets/tooltips
import ./atlas { Atlas }
import ./briefing { Help }
import ./contact_list { ContactList }
import ./desk
import ./diving { DiveDialog }
import ./ending { Ending }
import ./expedition
import ./helm
import ./inspector { Inspector }
import ./manifest { Manifest }
import ./map { MapTools, SeaMap }
import ./saving { RestartNotice }
import ./ship
import ./shop { Shop }

view Page() {
  <div class="page dark" on.keydown.escape={helm.drop_gesture()}>
    <Masthead/>
    <RestartNotice/>
    if expedition.log.is_closed { <Ending key={expedition.site}/> } else { <Search/> }
    <dialog.ConfirmDialog/>
    <DiveDialog/>
    <toasts.ToastList/>
    <tooltips.Tooltips/>
  </div>
}

view Search() {
  <main class="survey">
    <div class="sea">
      <MapTools/>
      <SeaMap/>
    </div>
    <div class="desk">
      <Inspector/>
      if not desk.entries.is_empty() { <ContactList/> }
      <Shop/>
    </div>
    <Manifest/>
  </main>
}

view Masthead() {
  <header class="masthead">
    <hgroup>
      <h1>"Shadows on the Seabed"</h1>
      <p id="ship">
        "Wreck {expedition.site}: the {ship.name(expedition.site)}, "
        "lost in {ship.year_lost(expedition.site)}"
      </p>
    </hgroup>
    <dl class="gauges">
      <div>
        <dt>"Towing left"</dt>
        <dd id="towing-left">"{expedition.log.meters_left().with_commas()} m"</dd>
      </div>
      <div>
        <dt>"Dives left"</dt>
        <dd id="dives-left">
          "{expedition.log.dives_left()} of {expedition.log.dive_allowance()}"
        </dd>
      </div>
      <div><dt>"Purse"</dt><dd id="purse">{expedition.purse.with_commas()}</dd></div>
    </dl>
    <div class="row">
      <Help/>
      <Atlas/>
      if not expedition.log.is_closed {
        <button on.click={ending.finish()}>"Draw the chart"</button>
      }
    </div>
  </header>
}
