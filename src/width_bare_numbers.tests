// Positions that don't say which boundary they're from, as an old page sends, when the width
// changes.
import json
import server/scenarios { Reply }
import ../share/measures { Meters }
import ../share/spot { Spot }
import ./diary
import ./main { play }
import ./town { Town, Works }

with scenarios

const refusal = "This street's left boundary has moved. Reload the page, and check the position."

// S1's plan, with these as the JSON of its position and its depth.
fn plan_json(position: Str, depth: Str) -> Text {
  rest = `"name":"Foul sewer","size":200,"walls":"sloped","date":"2027-03-20","work_days":10`
  "\{\"position\":{position},\"depth\":{depth},{rest}}"
}

fn place_at(town: Town, position: Str, query: Str = "") -> Reply {
  body = "\{\"street_id\":\"{town.street}\",\"plan\":{plan_json(position, "2.7")}}"
  town.omar.post("/_calls/lines/place{query}", body)
}

// Takes S1 down to 3 m.
fn deepen(works: Works, was_at: Str, now_at: Str, query: Str = "") -> Reply {
  change = "\{\"was\":{plan_json(was_at, "2.7")},\"now\":{plan_json(now_at, "3")}}"
  body = "\{\"street_id\":\"{works.town.street}\",\"id\":\"{works.s1}\",\"change\":{change}}"
  works.town.omar.post("/_calls/lines/update{query}", body)
}

test "once the left boundary has moved, a bare number is refused with a word to reload" {
  play(() => {
    works = Works()
    town = works.town
    town.set_width(14, :left)
    at_first = (town.lines(), town.chief.send(Server.diary.page(town.street, "")))
    reply = if each(true, false) { place_at(town, "5.5") } else { deepen(works, "8", "8") }
    expect reply.status() == 400 and reply.contains(refusal)
    expect (town.lines(), town.chief.send(Server.diary.page(town.street, ""))) == at_first
  })
}

test "where it began, a bare number is taken, and answered with one that such a page can read" {
  play(() => {
    works = Works()
    town = works.town
    town.set_width(14, :right)
    expect place_at(town, "5.5").status() == 200 and town.lines()[3].plan.position == 5.5
    expect deepen(works, "6", "6").json_at("position") == `"6.00"`
    expect town.line(works.s1).plan.depth == 3
    expect deepen(works, "6", "5").contains("changed_elsewhere")
  })
}

test "a bare number is taken again once the left boundary has come back" {
  play(() => {
    town = Works().town
    town.set_width(14, :left)
    town.set_width(12, :left)
    expect place_at(town, "5.5").status() == 200 and town.positions() == "6.00 7.00 9.50 5.50"
  })
}

// A page sends hashes of the field names in a call's records, and is refused as out of date if the
// server doesn't know them. These were read from a page whose Spot was a record.
test "a tab from a release that names its boundaries can still place and edit lines" {
  play(() => {
    works = Works()
    (town, spot) = (works.town, `"8.00 (+2.00 on the left)"`)
    town.set_width(14, :left)
    placing = place_at(town, spot, query: "?stet-names=329a14.82cbfb.b679d9.f325dc")
    editing = deepen(works, spot, spot, query: "?stet-names=329a14.6fbb20.b679d9.f325dc-550a3f")
    expect (placing.status(), editing.status()) == (200, 200)
    expect town.positions() == "8.00 9.00 11.50 8.00" and town.line(works.s1).plan.depth == 3
  })
}

type Gain = Int where -2 <= it <= 2
type Centimeters = Int where 300 <= it <= 700
type Writing = number | quoted_number | as_the_page_does

fn written(position: Meters, left_gain: Meters, writing: Writing) -> Text {
  match writing {
    :number => "{position}"
    :quoted_number => "\"{position}\""
    :as_the_page_does => json.encode(Spot(position, left_gain))
  }
}

// The position is chosen when the street has had one gain, and arrives when it has had another.
test "a line is saved in the ground where it was put, unless that's unknown or has been lost" (
  gains: [Gain; 2],
  centimeters: Centimeters,
  writing: Writing,
  is_new: Bool,
) {
  set_time_limit(2m)
  play(() => {
    works = Works()
    (town, position) = (works.town, Meters.units(centimeters))
    [chosen_at, gain] = gains.map(it => Meters.units(100 * it)) else panic("there are two")
    town.set_width(12 + gain, :left)
    at_first = town.lines()
    sent = written(position, chosen_at, writing)
    reply = if is_new {
      place_at(town, sent)
    } else {
      deepen(works, written(6 + gain, gain, writing), sent)
    }

    is_bare = writing is not :as_the_page_does
    expected = if is_bare { position } else { position + gain - chosen_at }
    if is_bare and gain != 0 {
      expect reply.contains(refusal) and town.lines() == at_first
    } else if expected < 0.1 {
      expect reply.contains("Keep the whole line inside") and town.lines() == at_first
    } else {
      expect reply.status() == 200
      expect town.lines()[if is_new { 3 } else { 0 }].plan.position == expected
    }
  })
}
