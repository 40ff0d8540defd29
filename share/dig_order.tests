import ./section { laid, lasting, planned, section_of }

fn order_of(lines: List<Line>) -> Text {
  order = of(section_of(lines))
  (order.in_turn.map(it => it.id) + order.stuck.map(it => "({it.id})")).join(" ")
}

expect order_of([]) == ""

test "lines that are clear of each other go by their dates, and not their depths" {
  expect order_of([planned(:sewer, 9, 3, 20), planned(:power, 1, 0.8, 15)]) == "power sewer"
}

test "a line waits for each trench that passes through it, whatever its date" {
  stack = [
    planned(:telephone, 6, 0.6, 11), planned(:water, 6, 1.5, 12), planned(:sewer, 6, 3.5, 13),
  ]
  expect order_of(stack) == "sewer water telephone"
}

test "nobody waits for a line that's laid" {
  expect order_of([laid(planned(:sewer, 6, 3, 5)), planned(:water, 6, 1, 12)]) == "water"
}

test "two lines in each other's trenches are stuck, and hold up the one above them" {
  pair: List<Line> = [planned(:water, 3, 2, 11), planned(:sewer, 3.4, 2, 12)]
  others: List<Line> = [planned(:telephone, 3, 0.6, 13), planned(:power, 9, 1, 14)]
  expect order_of(pair + others) == "power (water) (sewer) (telephone)"
}

test "overdue lines go by their dates too, whichever was placed first" {
  expect order_of([planned(:sewer, 9, 3, 8), planned(:power, 1, 0.8, 2)]) == "power sewer"
}

test "lines go by their first days, and not their laying dates" {
  power = planned(:power, 1, 0.8, 15)
  expect order_of([power, lasting(7, planned(:sewer, 9, 3, 20))]) == "sewer power"
  expect order_of([lasting(5, planned(:sewer, 9, 3, 20)), power]) == "power sewer"
}
