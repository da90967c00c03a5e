// All that's kept in the browser, and whatever a full storage has refused so far.
import json
import storage
import ./farm
import ./records { Records, merged }

const storage_key = "turning-field"

live slot = storage.slot(storage_key, Records(), on.outside_change: farm.follow_other_tab())

// Once a save has failed, the slot takes no more news of other tabs. So until a save works again,
// this file reads the storage itself, and keeps this tab's records beside the last that it read.
data Unsaved { mine: Records, stored: Records }

var unsaved: Unsaved? = none

live other_tabs = storage.watch(storage_key, on.outside_change: read_again())

pub live records = @unsaved?.mine else @slot.value

// Takes in whatever other tabs have saved. It writes nothing, since they may still be saving.
pub fn read_again() {
  last = @unsaved else return @slot.read_again()
  text = Storage.get(:local, storage_key) else ""
  stored = json.try_decode<Records>(text) else Records()
  if stored == last.stored { return }
  @unsaved = Unsaved { mine: merged(last.stored, last.mine, stored), stored }
  farm.follow_other_tab()
}

// Saves this change, along with any earlier ones that there was no room for.
pub fn change<R: Owned>(make_change: fn(edit Records) -> R) -> R {
  read_again()
  stored = copy (@unsaved?.stored else @slot.value)
  var mine = copy @records
  outcome = make_change(edit mine)
  @slot.set(mine)
  @unsaved = if @slot.has_failed { Unsaved { mine, stored } } else { none }
  outcome
}

// There may be room by now, though no move has been made since.
task save_on_leaving {
  run while @unsaved is not none

  loop {
    await Window.wait_for(["pagehide"])
    change(_ => {})
  }
}
