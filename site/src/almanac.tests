import ./sample_games { answer_to, field_of }
import ./solver

fn answers(field: Field) -> Int { solver.endings(field.start, field, 100).size }

test "every field can be won, with all of its beds" {
  field = field_of("{each(1..=12)}")
  expect answer_to(field).plantings.size == field.beds.size
}

test "each field has as few answers as when it was chosen, by another solver" {
  counts = chapters.map(it => answers(Field.drawn(it.picture)))
  expect counts == [2, 2, 1, 1, 2, 1, 1, 1, 2, 2, 1, 2]
}

test "an id finds its field, however its numbers are spelled" {
  expect find("3")?.name == "Rushy Bottom"
  expect find("03")?.id == "3"
  expect find("wild-5-012")?.id == "wild-5-12"
  expect find("wild-6-9223372036854775807").map(entry => entry.field.side()) == 6
}

test "an id that's made up finds nothing" {
  expect find(each("", "0", "13", "-1", "wild", "wild-3-1", "wild-8-1", "wild-5-x")) is none
}

fn number_or_date_of(id: Str) -> Text {
  (Wild.from_id(id) else panic("it's a wild field's")).number_or_date()
}

test number_or_date_of {
  "wild-7-3"         => "no. 3"
  "wild-6-20270107"  => "7 January 2027"
  "wild-6-20280229"  => "29 February 2028"
  "wild-6-10000101"  => "1 January 1000"
  "wild-6-99991231"  => "31 December 9999"
  "wild-6-20270229"  => "no. 20270229"
  "wild-6-20271301"  => "no. 20271301"
  "wild-6-20270100"  => "no. 20270100"
  "wild-6-9991231"   => "no. 9991231"
  "wild-6-100000101" => "no. 100000101"
  "wild-5-20270107"  => "no. 20270107"
}

test "a day's field gives that day back" (days_on: u16) {
  day = Date.of(2027, 1, 1)?.plus_days(days_on) else panic("there's such a day")
  expect Wild.from_id(daily_id(day))?.day() == day
}
