// The chief's dialogs for adding a street and for editing one.
import calls
import editing { Draft }
import router
import widgets/dialog
import ../../share/section { Section }
import ../../share/street { Ground, Street, StreetWidth }
import ../../share/widths { Side }
import ../../src/streets
import ./layout { Field, MeasureField }

pub view NewStreetDialog(on.close) {
  var draft = Draft<Street>.blank().preset((edit new) => new.ground.set(:gravel))

  <dialog.Dialog aria-label="Add a street" on.close={on.close()}>
    <form
      edits={edit @draft}
      key={1}
      on.submit={
        id = await Server.streets.add(form)
        router.push("/streets/{id}")
      }
    >
      <h2>"Add a street"</h2>
      <StreetFields street={edit @draft}/>
      <footer>
        <button type="button" on.click={on.close()}>"Cancel"</button>
        <button class="primary">"Add"</button>
      </footer>
    </form>
  </dialog.Dialog>
}

pub view EditStreetDialog(section: Section, on.close) {
  var draft = Draft.of(section.street)
  live decision = calls.deciding_on(section.street)

  <dialog.Dialog aria-label="Edit {section.street.name}" on.close={on.close()}>
    <form
      edits={edit @draft}
      key={section.id}
      on.submit={
        await Server.streets.update(section.id, form)
        on.close()
      }
    >
      <h2>"Edit the street"</h2>
      <StreetFields street={edit @draft}>
        <SideField old_width={section.street.width} new_width={@draft.width.value()}/>
      </StreetFields>
      <footer>
        if section.lines.is_empty() {
          <button
            type="button"
            class="ghost"
            on.click={
              if await dialog.confirm(
                "Remove {section.street.name}?",
                accept: "Remove it",
                is_destructive: true,
              ) {
                await Server.streets.remove(section.id, @decision.seen)
                router.replace("/")
              }
            }
          >
            "Remove the street"
          </button>
        }
        <button type="button" on.click={on.close()}>"Cancel"</button>
        <button class="primary">"Save"</button>
      </footer>
    </form>
  </dialog.Dialog>
}

view SideField(old_width: StreetWidth, new_width: StreetWidth?) {
  var side = Side.right

  <fieldset>
    <legend>"Where the width changes"</legend>
    for choice in Side.all {
      <label>
        <input
          type="radio"
          name="side"
          value={choice}
          checked={@side == choice}
          on.change={@side = choice}
        />
        {choice.label}
      </label>
    }
    <p role="status">
      if new_width == old_width {
        "The width stays the same."
      } else if new_width is some(width) {
        {@side.gains(old_width, width).in_words(:present)}
      }
    </p>
  </fieldset>
}

// The children go under the width.
view StreetFields(edit street: Draft<Street>, children: view()) {
  <Field label="Name" value={edit @street.name} dir="auto" required autofocus/>
  <div class="fields">
    <MeasureField label="Width" hint="Between the boundaries" value={edit @street.width}/>
    <MeasureField label="Sidewalk" hint="On each side" value={edit @street.sidewalk}/>
  </div>
  children()
  <label>
    "Ground"
    <select value={edit @street.ground}>
      for ground in Ground.all { <option value={ground}>{ground.label}</option> }
    </select>
  </label>
}
