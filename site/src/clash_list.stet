// Clashes, in words.
import icons { Icon }
import locale
import ../../share/clashes { Clash }
import ../../share/leaver { Leaver }
import ../../share/line { Line, earliest_day }
import ../../share/section { Section, actual_gap }
import ./dates { during, written }
import ./laying_day { ConfirmDay, CorrectDay }
import ./tags { HandoverMark, LineLink, Tag }

pub view ClashList(
  section: Section,
  found: [Clash],
  leavers: [Leaver],
  is_chief: Bool = false,
  has_links: Bool = true,
) {
  <ul class="clashes">
    for clash in found.sorted_by(it => not it.is_open()) key clash.id() {
      <li class.built={not clash.is_open()}>
        <Icon
          name={if clash.problem is :too_close { icons.fold_horizontal } else { icons.shovel }}
        />
        <div>
          <h3>{headline(clash)}</h3>
          <p>{explanation(section, clash)}</p>
          <div class="row">
            for line in [clash.line, clash.other] {
              caption = "{line.plan.name} · {line.engineer}"
              <span>
                if has_links {
                  <LineLink street_id={section.id} line={line}>{caption}</LineLink>
                } else {
                  <Tag line={line}/>" "<bdi>{caption}</bdi>
                }
                <HandoverMark
                  leavers={leavers}
                  engineer_id={line.engineer_id}
                  service={line.service}
                />
              </span>
            }
          </div>
          if is_chief and clash.problem is :in_doubt and clash.line.laid is some(laying) {
            <div class="row screen-only">
              if laying.day >= earliest_day {
                <ConfirmDay street_id={section.id} line={clash.line} day={laying.day}/>
              }
              <CorrectDay street_id={section.id} line={clash.line} day={laying.day}/>
            </div>
          }
        </div>
        if not clash.is_open() { <span class="badge">"Built"</span> }
      </li>
    }
  </ul>
}

fn headline(clash: Clash) -> Text {
  (line, other) = (clash.line.tag(), clash.other.tag())
  match clash.problem {
    :too_close => "{line} and {other} are too close"
    :uncovers if clash.is_open() => "{line}'s trench would uncover {other}"
    :uncovers | :in_doubt => "{line}'s trench may have uncovered {other}"
    :no_order => "Neither {line} nor {other} can go first"
    :open_together => "{line}'s and {other}'s trenches would be open together"
  }
}

fn explanation(section: Section, clash: Clash) -> Text {
  Clash { problem, line, other } = clash
  facts = match problem {
    :too_close => "{distance(line, other)}, and need {section.required_gap(line, other)} m."
    :uncovers => "{timing(section, line)}, and {beginning(section, other)}."
    :in_doubt => "{line.tag()} is recorded as laid on {day_of(section, line)}, but {other.tag()} had already been recorded as laid on {day_of(section, other)}."
    :no_order => "Each one's trench passes through the other."
    :open_together => "Both are open {during(section.shared_days(line, other))}, {ground_left(section, line, other)}."
  }

  "{facts} {remedy(clash)}"
}

fn distance(a: Line, b: Line) -> Text {
  gap = actual_gap(a, b)
  if gap < 0 { "They overlap" } else { "They're {gap} m apart" }
}

fn ground_left(section: Section, a: Line, b: Line) -> Text {
  (ground, needed) = (section.ground_between(a, b), section.standards.digging.ground_between)
  if ground < 0 { return "and they overlap" }
  "with {ground} m between them where {needed} m is needed"
}

fn timing(section: Section, line: Line) -> Text {
  if line.is_overdue(section.today) { return "{line.tag()} is overdue" }
  verb = if line.is_laid() { "was laid" } else { "is due" }
  "{line.tag()} {verb} on {day_of(section, line)}"
}

// Another's trench has to be closed by the first day of work on a line, and not just by its last.
fn beginning(section: Section, line: Line) -> Text {
  is_dated_by_start = line.plan.work_days > 1 and not line.is_laid()
  if line.is_overdue(section.today) or not is_dated_by_start { return timing(section, line) }
  "the first day of work on {line.tag()} is {written(line.plan.first_day())}"
}

fn day_of(section: Section, line: Line) -> Text { locale.date(line.day(section.today)) }

fn remedy(clash: Clash) -> Text {
  (line, other) = (clash.line.tag(), clash.other.tag())
  match (clash.line.is_laid(), clash.other.is_laid(), clash.problem) {
    (_, _, :in_doubt) => "This is waiting for the chief to confirm or correct {line}'s day."
    (true, true, _) => "Neither can move now."
    (true, false, _) => "{line} is laid, so {other} has to move."
    (false, true, :too_close) => "{other} is laid, so {line} has to move."
    (false, true, _) => "{other} can't move, so {line}'s trench has to miss it."
    (false, false, :too_close) => "One of them has to move."
    (false, false, :uncovers) => "{line} has to be laid first."
    (false, false, :no_order) => "No change of date will help."
    (false, false, :open_together) => "They need different days, or more ground between them."
  }
}
