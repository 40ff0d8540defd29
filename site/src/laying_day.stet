// The chief's buttons for the day that a line was laid.
import calls
import locale
import time { Date }
import widgets/dialog
import widgets/toasts
import ../../share/line { Line }
import ../../src/laying_days

pub view ConfirmDay(street_id: Text, line: Line, day: Date) {
  live decision = calls.deciding_on(day)

  <button
    class="small"
    on.click={
      if await dialog.confirm(
        "Was {line.tag()} laid on {locale.date(day)}?",
        detail: "The diary will say that you confirmed it, and no clash will wait on that day.",
        accept: "Confirm it",
      ) {
        await Server.laying_days.confirm(street_id, line.id, @decision.seen)
        toasts.show("{line.tag()}'s day is confirmed.", kind: :success)
      }
    }
  >
    "Confirm {line.tag()}'s day"
  </button>
}
