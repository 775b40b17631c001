// The list of what the ship carried, against which the player checks her contacts.
import ./expedition
import ./pixels { Portrait }

pub view Manifest() {
  <section aria-labelledby="manifest">
    <header>
      <span>"◂ Heavy, near the wreck"</span>
      <h2 id="manifest">"What she carried"</h2>
      <span>"Light, far down the current ▸"</span>
    </header>
    <ul>
      for lot in expedition.manifest.lots key lot.cargo {
        cargo = lot.cargo
        <li class.prize={cargo == :gold}>
          <div class="likeness">
            <Portrait shape={:cargo(cargo)} width={140} label=""/>
            <small>"×{lot.count}"<br/>"{lot.weight.with_commas()} kg"</small>
          </div>
          <h3>{cargo.label}</h3>
          <p>"{cargo.length.to_fixed(1)} long, "<b>"{cargo.height.to_fixed(1)} m tall"</b></p>
          <p class="worth">"{cargo.worth.with_commas()} doubloons"</p>
        </li>
      }
    </ul>
  </section>
}
