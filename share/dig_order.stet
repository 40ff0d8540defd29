// Who has to dig first.
import ./line { Line }
import ./section { Section }

// Each of the `stuck` lines is in the trench of another that's stuck, so none of them can go first.
pub data DigOrder { in_turn: List<Line>, stuck: List<Line> }

// Orders the lines that aren't laid yet. It follows their dates as far as the trenches allow.
pub fn of(section: Section) -> DigOrder {
  claim every later in 0..result.in_turn.size {
    every earlier in 0..later {
      not section.digs_through(result.in_turn[later], result.in_turn[earlier])
    }
  }

  claim every line in result.in_turn { not has_to_wait(section, line, result.stuck) }
  claim every line in result.stuck { has_to_wait(section, line, result.stuck) }
  claim is_permutation(result.in_turn + result.stuck, section.lines.filter(it => not it.is_laid()))

  var in_turn = List<Line>(), waiting = section.lines.filter(it => not it.is_laid())
  waiting.sort_by(line => line.day(section.today))
  while waiting.find_where(line => not has_to_wait(section, line, waiting)) is some(next) {
    in_turn.push(waiting.remove(next))
  }

  DigOrder { in_turn, stuck: waiting }
}

fn has_to_wait(section: Section, line: Line, diggers: [Line]) -> Bool {
  diggers.any(digger => section.digs_through(digger, line))
}
