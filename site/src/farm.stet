// The field that's open, and the player's plan for it.
import ./almanac { Entry }
import ./seasons

pub var entry: Entry = almanac.chapter(1) else panic("there's a first field")

pub live field = @entry.field
pub live side = @field.side()
pub live plan = @field.start

// Returns false if there's no such field.
pub fn open(id: Str) -> Bool {
  @entry = almanac.find(id) else return false
  seasons.start_over()
  true
}
