// Keeps the voyage in the browser, where every tab shares it. If what's there can't be read, the
// voyage starts again, and a notice says so.
import json { Json }
import storage
import ./voyage { Voyage }

live slot = storage.slot("logbook", Voyage(), from_text: Voyage.read)

// The voyage as this tab last heard of it.
pub live known = @slot.value

// A voyage that can't be read stays until the first change is saved, and its notice stays until
// it's dismissed. Either may come first, so this has the one that's happened without the other.
type Restart = neither | replaced | dismissed
Restart is Json

live restart = storage.slot("restart", Restart.neither)

// Changes the voyage that's saved now, which may be newer than the one that's known. The slot
// copies text that it can't read to "logbook.unread" before it saves over it.
pub fn change<R: Owned>(make_change: pure fn(edit Voyage) -> R) -> R {
  @slot.read_again()
  was_unreadable = @slot.is_unreadable
  outcome = @slot.change(make_change)
  if was_unreadable and not @slot.is_unreadable {
    @restart.set(if @restart.value == :dismissed { :neither } else { :replaced })
  }

  outcome
}

fn dismiss_notice() {
  @slot.read_again()
  @restart.set(if @slot.is_unreadable { :dismissed } else { :neither })
}

pub view RestartNotice() {
  live is_due = match @restart.value {
    :neither => @slot.is_unreadable
    :replaced => true
    :dismissed => false
  }

  if not @is_due { return }

  <div class="alert warning restart" role="alert">
    <p>"The saved expedition couldn't be read, so it has started again."</p>
    <button class="small" on.click={dismiss_notice()}>"Dismiss"</button>
  </div>
}
