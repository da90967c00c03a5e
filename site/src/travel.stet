// Going from field to field. The address says which one is open, so Back works and links can be
// shared.
import locale
import router
import widgets/toasts
import ./almanac { daily_id, wild_id }
import ./chapters { chapters }
import ./farm
import ./grid { Side }

const wild_seeds = 1_000_000

live wanted_id = router.query("field")

task follow_address {
  restart on @wanted_id

  if @wanted_id is some(id) {
    if farm.open(id) { return }
    toasts.show("There's no such field.", kind: :warning)
  }

  router.replace("?field={first_unwon()}")
}

fn first_unwon() -> Int {
  for number in 1..=chapters.size {
    if not farm.records.of_field("{number}").is_won { return number }
  }

  1
}

pub fn go_to(id: Str) {
  if id != farm.entry.id { router.push("?field={id}") }
}

pub fn go_wild(side: Side) { go_to(wild_id(side, Random.below(wild_seeds))) }

// Everyone gets the same field on the same date.
pub fn go_to_todays() {
  today = locale.local_date(Clock.now()) else panic("the clock gives a real date")
  go_to(daily_id(today))
}

// After the farm's last field, there are wild ones without end.
pub fn go_on() {
  if farm.entry.id.to_int() is some(number) and number < chapters.size {
    go_to("{number + 1}")
  } else {
    go_wild(farm.side)
  }
}
