import ./measures { Meters }
import ./section { laid, lasting, planned, section_of }

fn found(lines: List<Line>) -> List<Text> {
  find(section_of(lines)).map(it => "{it.line.id} {it.problem.name} {it.other.id}")
}

// The duct is 1 m to the side of the sewer, and inside the slope of its trench.
fn sewer_on(day: Int) -> Line { planned(:sewer, 6, 2.7, day) }
fn duct_on(day: Int) -> Line { planned(:telephone, 7, 0.6, day) }

fn uncovers_duct(sewer: Line, duct: Line) -> Bool {
  expect found([sewer, duct]) == found([duct, sewer])
  expect found([sewer, duct]).all(it => it == "sewer uncovers telephone")
  found([sewer, duct]).size == 1
}

expect found([]).is_empty() and found([sewer_on(15)]).is_empty()

test "water and sewer need 1.5 m between their outsides" {
  water = planned(:water, 3, 1, 15)
  expect found([water, planned(:sewer, 4.7, 1, 16)]).is_empty()
  expect found([water, planned(:sewer, 4.69, 1, 16)]) == ["water too_close sewer"]
  expect found([water, planned(:power, 4.69, 1, 16)]).is_empty()
  expect found([water, planned(:sewer, 3, 2.69, 11)]) == ["water too_close sewer"]
}

test "the deeper line has to be laid on an earlier day" {
  expect not uncovers_duct(sewer_on(14), duct_on(15))
  expect uncovers_duct(sewer_on(each(15, 16)), duct_on(15))
}

test "it has to be laid before the first day of work on the other, even one that has passed" {
  expect not uncovers_duct(lasting(each(1, 365), sewer_on(14)), lasting(3, duct_on(17)))
  expect uncovers_duct(sewer_on(14), lasting(each(4, 365), duct_on(17)))
  expect not uncovers_duct(sewer_on(1), lasting(3, duct_on(13)))
  expect uncovers_duct(sewer_on(1), lasting(4, duct_on(13)))
}

test "days of work don't count once either line is laid" {
  expect not uncovers_duct(laid(sewer_on(10)), lasting(365, duct_on(17)))
  expect not uncovers_duct(laid(sewer_on(4)), laid(lasting(365, duct_on(5))))
}

test "a shored trench can be dug later, if it passes the shallow line by" {
  var sewer = sewer_on(16)
  sewer.plan.walls = :shored
  expect not uncovers_duct(sewer, duct_on(15))
}

test "a line that's laid comes before one that isn't, whatever their dates" {
  expect uncovers_duct(sewer_on(1), laid(duct_on(5)))
  expect not uncovers_duct(laid(sewer_on(10)), duct_on(each(5, 10)))
}

test "an overdue line counts as laid today at the earliest" {
  expect uncovers_duct(sewer_on(1), duct_on(each(5, 10)))
  expect not uncovers_duct(sewer_on(1), duct_on(11))
}

test "of two lines laid on one day, the first to be recorded came first" {
  expect not uncovers_duct(laid(sewer_on(5), 9h), laid(duct_on(5), 15h))
  expect uncovers_duct(laid(sewer_on(5), 15h), laid(duct_on(5), 9h))
}

test "an earlier day is only in doubt if it was recorded after the other line" {
  (duct, in_time, late) = (laid(duct_on(5), 9h), laid(sewer_on(4), 32h), laid(sewer_on(4), 100h))
  expect not uncovers_duct(in_time, duct)
  expect found(each([late, duct], [duct, late])) == ["sewer in_doubt telephone"]
  expect find(section_of([late, duct]))[0].is_open()
}

test "a late record isn't in doubt if it's the other line's trench that passes through" {
  expect found([laid(sewer_on(5), 9h), laid(duct_on(4), 100h)]) == ["sewer uncovers telephone"]
}

test "a day that's in doubt doesn't reopen the pair's built clashes" {
  (water, duct) = (laid(planned(:water, 3, 1, 5)), laid(planned(:telephone, 3.4, 1, 4), 100h))
  expect found([water, duct])
    == ["water too_close telephone", "water uncovers telephone", "telephone in_doubt water"]
  expect find(section_of([water, duct])).map(it => it.is_open()) == [false, false, true]
}

test "a trench that's out of turn is an open clash until both lines are laid" {
  expect find(section_of([sewer_on(6), laid(duct_on(5))]))[0].is_open()
  expect not find(section_of([laid(sewer_on(6)), laid(duct_on(5))]))[0].is_open()
}

test "two lines in each other's trenches have no order, until one is laid" {
  (water, duct) = (planned(:water, 3, 1, 5), planned(:telephone, 3.4, 1, each(4, 5, 20)))
  expect found([water, duct]) == ["water too_close telephone", "water no_order telephone"]
  expect found([laid(water), duct]) == ["water too_close telephone", "telephone uncovers water"]
}

// The sewer's trench ends at 7.85 m, and the cable's begins 1 m to the left of it.
fn cable_at(position: Meters, day: Int) -> Line { planned(:power, position, 1, day) }

const together: List<Text> = ["sewer open_together power"]

test "two trenches need the chief's ground between them on any day that they share" {
  sewer = lasting(5, sewer_on(20))
  expect found([sewer, cable_at(9.5, each(16, 18, 20))]) == together
  expect found([sewer, lasting(each(2, 365), cable_at(9.5, 21))]) == together
  expect found([sewer, cable_at(9.5, each(15, 21))]).is_empty()
  expect found([sewer, cable_at(each(9.85, 2.15), 18)]).is_empty()
  expect found([sewer, cable_at(each(9.84, 2.16), 18)]) == together
}

test "an overdue trench stays open until today, and a laid line's is closed" {
  expect found([sewer_on(1), cable_at(9.5, each(5, 10))]) == together
  expect found([sewer_on(1), cable_at(9.5, 11)]).is_empty()
  expect found([laid(sewer_on(10)), cable_at(9.5, 10)]).is_empty()
  expect found([sewer_on(10), laid(cable_at(9.5, 10))]).is_empty()
}

test "lines that are too close can also be open together" {
  expect found([planned(:water, 3, 1, 15), planned(:sewer, 4.69, 1, 15)])
    == ["water too_close sewer", "water open_together sewer"]
}

test "an engineer's list has a clash once, even if both of its lines are theirs" {
  (sewer, duct) = (sewer_on(16), duct_on(15))
  own_duct = Line { ..duct, engineer_id: sewer.engineer_id }
  expect of_engineer(section_of([sewer, own_duct]), sewer.engineer_id).size == 1
  expect of_engineer(section_of([sewer, own_duct]), duct.engineer_id).is_empty()
}

test "each kind of clash marks its own lines and trenches, and has its own id" {
  (line, other) = (sewer_on(15), duct_on(15))
  kinds = Problem.all.map(problem => Clash { problem, line, other })
  ids: [Str] = ["sewer", "telephone", "water"]
  expect kinds.map(clash => ids.filter(id => clash.puts_at_risk(id)).join(" "))
    == ["sewer telephone", "telephone", "telephone", "sewer telephone", "sewer telephone"]
  expect kinds.map(clash => ids.filter(id => clash.is_digging_fault_of(id)).join(" "))
    == ["", "sewer", "sewer", "sewer telephone", ""]
  expect Set.of(kinds.map(clash => clash.id())).size == 5
}
