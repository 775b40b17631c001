// Buying more towing or another dive, out of the purse.
import widgets/toasts
import ./expedition
import ./logbook { Extra, meters_sold, most_dives, most_meters }
import ./voyage { Refusal }

pub view Shop() {
  <section class="shop" aria-label="Buy more">
    for extra in Extra.all {
      <div>
        <Offer extra={extra}/>
        if expedition.refusal(extra) is some(reason) {
          <small class="muted">{explain(reason, extra)}</small>
        }
      </div>
    }
  </section>
}

// It can be pressed even when it would be refused, and then says why. Nothing is refunded, so a
// double click or a key that's held down buys only once.
pub view Offer(extra: Extra) {
  <button
    class="offer"
    class.refused={expedition.refusal(extra) is not none}
    on.click={if event.click_count < 2 { buy(extra) }}
    on.keydown.enter={if event.repeat { event.prevent_default() }}
  >
    "Buy {goods(extra)} for {extra.price.with_commas()}"
  </button>
}

fn buy(extra: Extra) {
  if expedition.buy(extra) is some(reason) {
    toasts.show("Nothing was bought. {explain(reason, extra)}", kind: :warning)
  }
}

fn goods(extra: Extra) -> Text {
  match extra {
    :towing => "{meters_sold} m"
    :dive => "a dive"
  }
}

fn explain(reason: Refusal, extra: Extra) -> Text {
  match (reason, extra) {
    (:search_over, _) => "That search has been ended in another tab."
    (:at_limit, :towing) => "A wreck allows {most_meters.with_commas()} m in all."
    (:at_limit, :dive) => "A wreck allows {most_dives} dives in all."
    (:too_poor, _) =>
      "It costs {extra.price.with_commas()}, and you have {expedition.purse.with_commas()}."
  }
}
