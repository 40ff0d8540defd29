// The chief's buttons for the day that a line was laid.
import calls
import locale
import time { Date }
import widgets/dialog
import widgets/toasts
import ../../share/line { Line }
import ../../src/laying_days
import ./layout { Field }

pub view ConfirmDay(street_id: Text, line: Line, day: Date) {
  live decision = calls.deciding_on(day)

  <button
    class="small"
    on.click={
      if await dialog.confirm(
        "Was {line.tag()} laid on {locale.date(day)}?",
        detail: "The diary will say that you confirmed it, and no clash will wait on that day.",
        accept: "Confirm it",
      ) {
        await Server.laying_days.confirm(street_id, line.id, @decision.seen)
        toasts.show("{line.tag()}'s day is confirmed.", kind: :success)
      }
    }
  >
    "Confirm {line.tag()}'s day"
  </button>
}

pub view CorrectDay(street_id: Text, line: Line, day: Date) {
  live decision = calls.deciding_on(day)

  // The line's day when the dialog was opened, if it's open. Another chief mustn't change the
  // field.
  var opened_with: Date? = none

  <button class="small" on.click={@opened_with = day}>"Correct {line.tag()}'s day"</button>
  if @opened_with is some(opened_with) {
    <dialog.Dialog
      aria-label="Correct the day that {line.tag()} was laid"
      on.close={@opened_with = none}
    >
      <form
        on.submit={
          await Server.laying_days.correct(street_id, line.id, @decision.seen, form)
          toasts.show("{line.tag()}'s day is corrected.", kind: :success)
          if @opened_with == opened_with { @opened_with = none }
        }
      >
        <h2>"Correct the day that {line.tag()} was laid"</h2>
        <p>
          "It's recorded as laid on {locale.date(day)}. The diary will give both days, and your reason."
        </p>
        <Field label="Day it was laid" name="day" type="date" value="{opened_with}" required/>
        <Field label="Reason" name="reason" dir="auto" required/>
        <footer>
          <button type="button" on.click={@opened_with = none}>"Cancel"</button>
          <button class="primary">"Correct it"</button>
        </footer>
      </form>
    </dialog.Dialog>
  }
}
