// The selected line's figures, and what its engineer or the chief can do with it.
import calls
import icons { Icon }
import time { Date }
import widgets/dialog
import widgets/toasts
import ../../share/clashes
import ../../share/leaver { Leaver }
import ../../share/line { Laying, Line }
import ../../share/section { Section }
import ../../src/lines
import ./findings { TrenchFigures }
import ./laying_day { CorrectDay }
import ./layout { Field }
import ./tags { HandoverMark, LayingDay, Tag }

pub view LinePanel(
  section: Section,
  line: Line,
  leavers: [Leaver],
  may_change: Bool,
  is_chief: Bool,
  on.close,
) {
  <div class="line-panel">
    <div class="row">
      <h2><Tag line={line}/>" "<bdi>{line.plan.name}</bdi></h2>
      <p class="muted">
        <bdi>{line.engineer}</bdi>" · "<LayingDay line={line} today={section.today}/>
        <HandoverMark leavers={leavers} engineer_id={line.engineer_id} service={line.service}/>
      </p>
      <div class="row end">
        if may_change { <LineActions section={section} line={line}/> }
        if line.laid is some(laying) {
          if is_chief {
            <CorrectDay street_id={section.id} line={line} day={laying.day}/>
          }
          <span class="badge"><Icon name={icons.lock}/>"Can't be moved"</span>
        }
        <button class="ghost icon close" aria-label="Close {line.tag()}" on.click={on.close()}>
          <Icon name={icons.x}/>
        </button>
      </div>
    </div>
    <div class="row measures">
      <dl class="figures">
        <div><dt>"Position"</dt><dd>"{line.plan.position} m"</dd></div>
        <div><dt>"Depth"</dt><dd>"{line.plan.depth} m"</dd></div>
        <div><dt>"Size"</dt><dd>"{line.plan.size} mm"</dd></div>
        <div><dt>"Days of work"</dt><dd>"{line.plan.work_days}"</dd></div>
      </dl>
      <TrenchFigures section={section} plan={line.plan}/>
    </div>
  </div>
}

view LineActions(section: Section, line: Line) {
  live decision = calls.deciding_on(line.plan)

  // The day on which the dialog was opened, if it's open. Midnight mustn't change what it records.
  var opened_on: Date? = none
  var typed_day: Date? = none

  <a class="button" href="/streets/{section.id}/lines/{line.id}">"Move or edit"</a>
  <button
    on.click={
      @opened_on = section.today
      @typed_day = none
    }
  >
    "Record as laid"
  </button>
  <button
    class="ghost"
    on.click={
      if await dialog.confirm(
        "Remove {line.tag()} from the street?",
        accept: "Remove it",
        is_destructive: true,
      ) {
        await Server.lines.remove(section.id, line.id, @decision.seen)
      }
    }
  >
    "Remove"
  </button>
  if @opened_on is some(opened_on) {
    clash_count = clashes_once_laid(section, line, @typed_day else opened_on)
    <dialog.Dialog aria-label="Record {line.tag()} as laid" on.close={@opened_on = none}>
      <form
        on.submit={
          await Server.lines.record_laid(section.id, line.id, @decision.seen, form)
          toasts.show("{line.tag()} is recorded as laid.", kind: :success)
        }
      >
        <h2>"Record {line.tag()} as laid"</h2>
        <p>
          "This fixes it {line.plan.position} m from the left boundary and {line.plan.depth} m deep, and can't be undone. If it went in anywhere else, move it first."
        </p>
        if clash_count > 0 {
          <p class="alert warning">
            "Laid on that day, it will have {clash_count.with_noun("clash", "clashes")}."
          </p>
        }
        <Field
          label="Day it was laid"
          name="day"
          type="date"
          value="{opened_on}"
          on.input={@typed_day = Date.parse(value)}
          required
        />
        <footer>
          <button type="button" on.click={@opened_on = none}>"Cancel"</button>
          <button class="primary">"Record it"</button>
        </footer>
      </form>
    </dialog.Dialog>
  }
}

// A line that's laid out of turn can make a clash that its plan didn't have.
fn clashes_once_laid(section: Section, line: Line, day: Date) -> Int {
  after_all_others = section.today.start_of_day() + 24h
  as_laid = Line { ..line, laid: Laying { day, recorded_at: after_all_others } }
  clashes.against(section, as_laid, section.lines).size
}
