// Changing a street's width on either side, by calls to the server.
import calls { Edit }
import tasks
import server/scenarios { kill, start, wait }
import ../share/line { Plan }
import ../share/measures { Meters }
import ../share/street { Street }
import ../share/widths { Side }
import ./main { play }
import ./people { invited }
import ./sections
import ./streets
import ./town { Town, Works, long_cable, nile_street }

with scenarios

test "positions change by what the left gains or loses" {
  play(() => {
    town = Works().town
    (centimeters, side, expected) = each(
      (1400, Side.left, "8.00 9.00 11.50"),
      (1400, Side.right, "6.00 7.00 9.50"),
      (1400, Side.both, "7.00 8.00 10.50"),
      (1205, Side.both, "6.02 7.02 9.52"),
      (1195, Side.both, "5.98 6.98 9.48"),
      (610, Side.left, "0.10 1.10 3.60"),
      (716, Side.both, "3.58 4.58 7.08"),
      (6000, Side.left, "54.00 55.00 57.50"),
    )
    at_first = town.lines()
    town.set_width(Meters.units(centimeters), side)
    expect town.positions() == expected
    town.set_width(12, side)
    expect town.lines() == at_first
  })
}

test "a width that would leave a line outside is refused, and nothing changes" {
  play(() => {
    town = Works().town
    (centimeters, side, tag) =
      each((609, Side.left, "S1"), (400, Side.left, "S1"), (715, Side.both, "P1"))
    at_first = (town.chief.send(Server.sections.all()), town.diary())
    narrow = Street { ..nile_street, name: "Palm Street", width: Meters.units(centimeters) }
    expect town.edit_street(narrow, side: side) fails e
      and e.message == "That would leave {tag} outside the street."
    expect (town.chief.send(Server.sections.all()), town.diary()) == at_first
  })
}

test "ground that was gained can't be given back from under a line" {
  play(() => {
    Works { town, karim, .. } = Works()
    town.set_width(14, :left)
    _ = town.place(karim, Plan { ..long_cable, position: 1 })
    expect town.set_width(12, :left) fails e
      and e.message == "That would leave P2 outside the street."
    town.set_width(12, :right)
    expect town.positions() == "8.00 9.00 11.50 1.00"
  })
}

test "the side does nothing if the width stays the same" {
  play(() => {
    town = Works().town
    town.set_width(60, :left)
    earlier = town.diary()
    town.edit_street(Street { ..nile_street, name: "Palm Street", width: 60 }, side: each(Side.all))
    expect town.positions() == "54.00 55.00 57.50"
    expect town.diary()
      == ["Chief engineer changed the street's name from “Nile Street” to “Palm Street”."] + earlier
  })
}

test "nobody but the chief changes the width, on any side" {
  play(() => {
    town = Works().town
    widening = Edit.of(nile_street, Street { ..nile_street, width: 14 })
    for person in [town.omar, invited("Dina").0] {
      for side in Side.all {
        expect person.send(Server.streets.update(town.street, widening, side: side)) fails e
          and e.kind is :forbidden
      }
    }

    expect town.positions() == "6.00 7.00 9.50"
  })
}

test "laid and overdue lines keep their places and their clashes, and other streets are untouched" {
  play(() => {
    town = Town.busy()
    wait(24h * 12)
    at_first = town.chief.send(Server.sections.all())
    clash_count = town.chief.send(Server.sections.my_open_count())
    town.set_width(14, :left)
    kill()
    start([])

    now = town.chief.send(Server.sections.all())
    expect town.positions() == "8.00 9.00 6.80 3.20 3.70 12.40" and now[1..] == at_first[1..]
    expect now[0].lines.map(it => it.laid) == at_first[0].lines.map(it => it.laid)
    expect town.chief.send(Server.sections.my_open_count()) == clash_count
  })
}

test "a street is widened once and with all its lines, even if the server crashes" {
  play(() => {
    town = Works().town
    same_call = town.chief.with_header("idempotency-key", "survey")
    change = Edit.of(nile_street, Street { ..nile_street, width: 14 })
    widening = Server.streets.update(town.street, change, side: :left)
    _ = simulate(() => same_call.post_call(widening))
    _ = same_call.send(widening)
    expect town.positions() == "8.00 9.00 11.50"
    expect town.diary().count(it => it.contains("The left gained 2.00 m")) == 1
  })
}

test "if two chiefs change the width at once, just one of them does" {
  play(() => {
    town = Works().town
    (chiefs, sides) = ([town.chief, invited("Nadia", :chief).0], [Side.left, Side.both])
    change = Edit.of(nile_street, Street { ..nile_street, width: 14 })
    replies = simulate(only: [], () => tasks.map_index(2, i => {
      chiefs[i].post_call(Server.streets.update(town.street, change, side: sides[i]))
    }))

    outcome = (replies[0].status(), replies[1].status(), town.positions())
    expect outcome == (200, 400, "8.00 9.00 11.50") or outcome == (400, 200, "7.00 8.00 10.50")
  })
}
