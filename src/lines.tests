// These call the server directly, as anyone could.
import tasks
import server/scenarios { anonymous, kill, move_clock, start, wait }
import ../share/section { march }
import ../share/street { Street }
import ./account { joined }
import ./main { play }
import ./people { invited }
import ./sections
import ./streets
import ./town { Town, Works, duct, long_sewer, nile_street, sewer, sewer_changed_to, sewer_sketch }

with scenarios

test "an engineer places, moves and removes lines of their own service" {
  play(() => {
    town = Town()
    ids = [town.place(town.omar, sewer), town.place(town.salma, duct), town.place(town.omar, sewer)]
    town.update(town.omar, ids[2], Plan { ..sewer, position: 3 })
    town.omar.send(Server.lines.remove(town.street, ids[0], Seen.of(sewer)))
    _ = town.place(town.omar, sewer)
    expect town.lines().map(it => "{it.tag()} {it.engineer} {it.plan.position}")
      == ["T1 Salma 7.00", "S2 Omar 3.00", "S3 Omar 6.00"]
  })
}

test "a line that has been removed can't be edited, laid or removed again" {
  play(() => {
    Works { town, s1, .. } = Works()
    (seen, sketch) = (Seen.of(long_sewer), Sketch(long_sewer, 0))
    removing = Server.lines.remove(town.street, s1, seen)
    town.omar.send(removing)
    (written, refusal) = (town.diary(), "That line has been removed.")
    deepening = Server.lines.update(town.street, s1, Edit.of(sketch, Sketch { ..sketch, depth: 3 }))
    laying = Server.lines.record_laid(town.street, s1, seen, march(1))
    expect town.omar.send(deepening) fails e and e.message == refusal
    expect town.omar.send(laying) fails e and e.message == refusal
    expect town.omar.send(removing) fails e and e.message == refusal
    expect town.diary() == written
  })
}

test "nobody else can move, lay or remove a line, not even a colleague or the chief" {
  play(() => {
    town = Town()
    id = town.place(town.omar, sewer)
    expect town.omar.send(Server.sections.get(town.street)).movable == [id]
    for other in [town.chief, town.salma, invited("Hany", :sewer).0, invited("Dina").0] {
      refusal = "Only a line's own engineer can change it."
      expect other.send(Server.sections.get(town.street)).movable.is_empty()
      expect town.lay(other, id) fails e and e.message == refusal
      expect town.update(other, id, duct) fails e and e.message == refusal
      expect other.send(Server.lines.remove(town.street, id, Seen.of(sewer))) fails e
        and e.message == refusal
    }
  })
}

test "only engineers place lines, and strangers can't see them" {
  play(() => {
    (town, newcomer) = (Town(), joined("mal"))
    for other in [town.chief, invited("Dina").0, newcomer] {
      expect town.place(other, sewer) fails e and e.kind is :forbidden
    }

    expect newcomer.send(Server.sections.get(town.street)) fails e and e.kind is :forbidden
    expect anonymous().send(Server.sections.get(town.street)) fails e and e.kind is :signed_out
  })
}

test "a line stays inside its street, whichever of them is changed" {
  play(() => {
    town = Town()
    (id, outside) = (town.place(town.omar, sewer), Plan { ..sewer, position: each(0.09, 11.91) })
    refusal = "Keep the whole line inside the street's 12.00 m."
    expect town.place(town.omar, outside) fails e and e.message == refusal
    expect town.update(town.omar, id, outside) fails e and e.message == refusal

    too_narrow = Edit.of(nile_street, Street { ..nile_street, width: 6.09 })
    expect town.chief.send(Server.streets.update(town.street, too_narrow)) fails e
      and e.message == "That would leave S1 outside the street."
    expect town.chief.send(Server.streets.remove(town.street, Seen.of(nile_street))) fails e
      and e.message == "A street that has lines can't be removed."
    _ = town.chief.send(Server.streets.update(town.street, Edit.of(nile_street, Street {
      ..nile_street,
      width: 6.1,
    })))
  })
}

test "a date can't be set in Cairo's past, but an overdue line can still be moved" {
  play(() => {
    (town, first) = (Town(), Plan { ..sewer, date: march(1) })
    id = town.place(town.omar, first)
    wait(13h)  // It's now just after midnight in Cairo, and still 1 March in UTC.
    expect town.place(town.omar, first) fails e and e.message.starts_with("That day has passed.")
    town.update(town.omar, id, Plan { ..first, position: 5 })
    town.update(town.omar, id, sewer)
    expect town.update(town.omar, id, first) fails e
      and e.message.starts_with("That day has passed.")
  })
}

test "a screen that's behind can't overwrite or remove a line that has moved" {
  play(() => {
    town = Town()
    id = town.place(town.omar, sewer)
    town.update(town.omar, id, Plan { ..sewer, position: 5 })
    deepening = Server.lines.update(town.street, id, sewer_changed_to(Plan { ..sewer, depth: 3 }))
    expect town.omar.send(deepening) fails e and e.code == "changed_elsewhere"
    expect town.omar.send(Server.lines.remove(town.street, id, Seen.of(sewer))) fails e
      and e.code == "changed_elsewhere"
  })
}

test "engineers who place lines at once get different tags, and can't overfill the street" {
  play(() => {
    town = Town()
    engineers = [town.omar, invited("Hany", :sewer).0]
    replies = tasks.map_index(
      44,
      i => engineers[i % 2].post_call(Server.lines.place(town.street, sewer_sketch)),
    )
    expect replies.count(reply => reply.contains("can't hold more than 40 lines")) == 4
    expect town.lines().map(it => it.number) == List.filled_by(40, i => i + 1)
  })
}

test "a line is saved once, even if the server crashes or its disk fails" {
  play(() => {
    town = Town()
    same_call = town.omar.with_header("idempotency-key", "first-line")
    _ = simulate(() => same_call.post_call(Server.lines.place(town.street, sewer_sketch)))
    _ = town.place(same_call, sewer)
    expect town.lines().map(it => it.plan) == [sewer]
  })
}

test "a laid line can't be moved, removed or laid again, even after a restart" {
  play(() => {
    town = Town()
    id = town.place(town.omar, sewer)
    expect town.lay(town.omar, id, march(2)) fails e and e.message == "That day hasn't come yet."
    expect town.lay(town.omar, id, Date { ..march(1), year: 27 }) fails e
      and e.message == "Enter a day from 1 Jan 1900 on, with the year in four digits."
    town.lay(town.omar, id)
    kill()
    start([])

    refusal = "That line has been laid, so it can't be changed."
    expect town.update(town.omar, id, Plan { ..sewer, position: 5 }) fails e
      and e.message == refusal
    expect town.omar.send(Server.lines.remove(town.street, id, Seen.of(sewer))) fails e
      and e.message == refusal
    expect town.lay(town.omar, id) fails e and e.message == refusal
    expect town.omar.send(Server.sections.get(town.street)).movable.is_empty()
    expect town.line(id).plan == sewer and town.line(id).laid?.day == march(1)
  })
}

// The store's time stands still through a short step back, and follows a long one.
test "of two lines laid on one day the first recorded came first, even if the clock is set back" {
  play(() => {
    town = Town()
    (deep, shallow) = (town.place(town.omar, sewer), town.place(town.salma, duct))
    is_sewer_first = each(true, false)
    if is_sewer_first { town.lay(town.omar, deep) } else { town.lay(town.salma, shallow) }
    move_clock(0s - each(30s, 1h))
    if is_sewer_first { town.lay(town.salma, shallow) } else { town.lay(town.omar, deep) }
    expect town.salma.send(Server.sections.my_clashes(1)).troubles.is_empty() == is_sewer_first
  })
}

test "if a line is moved and recorded as laid at once, just one of those happens" {
  play(() => {
    town = Town()
    id = town.place(town.omar, sewer)
    moving = Server.lines.update(town.street, id, sewer_changed_to(Plan { ..sewer, position: 5 }))
    laying = Server.lines.record_laid(town.street, id, Seen.of(sewer), march(1))
    replies = simulate(only: [], () => tasks.map_index(2, i => {
      if i == 0 { town.omar.post_call(moving) } else { town.omar.post_call(laying) }
    }))

    expect replies.count(reply => reply.status() == 200) == 1
    expect town.line(id).is_laid() == (town.line(id).plan == sewer)
  })
}

test "if a line is placed as its street is narrowed or removed, just one of those happens" {
  play(() => {
    town = Town()
    (is_removal, narrow) = (each(true, false), Street { ..nile_street, width: 5 })
    replies = simulate(only: [], () => tasks.map_index(2, i => {
      if i == 0 {
        town.omar.post_call(Server.lines.place(town.street, sewer_sketch))
      } else if is_removal {
        town.chief.post_call(Server.streets.remove(town.street, Seen.of(nile_street)))
      } else {
        town.chief.post_call(Server.streets.update(town.street, Edit.of(nile_street, narrow)))
      }
    }))

    left = town.chief.send(Server.sections.all()).map(it => "{it.street.width} m, {it.lines.size}")
    outcome = (replies[0].status(), replies[1].status(), left.join(""))
    expect outcome == (200, 400, "12.00 m, 1")
      or outcome == if is_removal { (404, 200, "") } else { (400, 200, "5.00 m, 0") }
  })
}
