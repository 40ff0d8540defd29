// What a line that's being moved would clash with, and how to clear it.
import locale
import ../../share/clashes { Clash }
import ../../share/fixes { Fix }
import ../../share/leaver { Leaver }
import ../../share/line { Line, Plan }
import ../../share/section { Section }
import ./clash_list { ClashList }

pub view Findings(section: Section, line: Line, found: [Clash], leavers: [Leaver], on.fix: Plan) {
  live offered = fixes.find(section, line)

  <div class="columns halves">
    // This takes the focus from a suggestion's button, which goes when it's pressed.
    <section tabindex="-1">
      <h2>"If you save this"</h2>
      if found.is_empty() {
        <p class="alert success">"{line.tag()} clashes with nothing."</p>
      } else {
        <div class="row">
          if @offered.is_empty() {
            "No simple change of date, walls or position clears it."
          } else {
            "To clear it:"
          }
          for fix in @offered key fix.change {
            <button class="small" on.click={on.fix(fix.plan)}>{describe(fix)}</button>
          }
        </div>
        <ClashList section={section} found={found} leavers={leavers} has_links={false}/>
      }
    </section>
    <section><h2>"Its trench"</h2><TrenchFigures section={section} plan={line.plan}/></section>
  </div>
}

fn describe(fix: Fix) -> Text {
  match fix.change {
    :date => "Lay it on {locale.date(fix.plan.date)}"
    :walls => "Shore the trench"
    :position => "Move it to {fix.plan.position} m"
  }
}

pub view TrenchFigures(section: Section, plan: Plan) {
  size = section.trench_size(plan)

  <dl class="figures">
    <div><dt>"Trench top"</dt><dd>"{size.top} m"</dd></div>
    <div><dt>"Trench floor"</dt><dd>"{size.floor} m"</dd></div>
    <div><dt>"Dug to"</dt><dd>"{size.depth} m"</dd></div>
    <div><dt>"Walls"</dt><dd>{plan.walls.label}</dd></div>
  </dl>
  if size.overrun > 0 {
    <p class="alert warning">"The trench runs {size.overrun} m past the street's boundary."</p>
  }
}
