// The town's gaps and trench figures, which everyone reads and the chief edits.
import editing { Draft }
import locale
import widgets/toasts
import ../../share/services { Service }
import ../../share/standards { Digging, Gap, Gaps }
import ../../share/street { Ground }
import ../../src/account
import ../../src/rulebook
import ./layout { MeasureField, Shell }
import ./tags { ServiceName }

view StandardsScreen() at "/standards" in Shell {
  live book = await Server.rulebook.get()
  live me = await Server.account.me()
  var draft = Draft.of(@book.standards)

  // The page puts typing back after a reload or Back, so the fields may differ from the start.
  live is_in_force = @draft.value() == @book.standards

  <title>"Standards"</title>
  <main class="flow">
    <header>
      <hgroup>
        <h1>"Standards"</h1>
        if @is_in_force and @book.approval is some(approval) {
          <p>
            "Set for the whole town by "
            <bdi>{approval.name}</bdi>
            ", {locale.date_time(approval.at)}"
          </p>
        }
      </hgroup>
    </header>
    if @book.approval is none {
      <p class="alert warning">
        "These figures are placeholders until the chief engineer saves them."
      </p>
    }
    <form
      class="full-width"
      edits={edit @draft}
      key={1}
      tabindex="-1"
      on.submit={
        await Server.rulebook.update(form)
        toasts.show("Saved. Every street is now checked by these figures.", kind: :success)
      }
    >
      if not @is_in_force {
        <div class="alert warning row unsaved" role="status">
          <b>"These figures aren't saved. Lines are still checked against the saved ones."</b>
          <button type="button" class="small end screen-only" on.click={form.reset()}>
            "Show the saved figures"
          </button>
        </div>
      }
      <fieldset class="standards" disabled={not @me.is_chief}>
        <GapFields gaps={edit @draft.gaps}/>
        <DiggingFields digging={edit @draft.digging}/>
      </fieldset>
      if @me.is_chief { <footer><button class="primary">"Save"</button></footer> }
    </form>
  </main>
}

view GapFields(edit gaps: Draft<Gaps>) {
  <div class="card stack">
    <h2>"Required gaps"</h2>
    <p class="muted">"The least clear distance, in meters, between the outsides of two lines."</p>
    <div class="gap-chart">
      <ServiceName service={:water}/>
      <GapField label="Water to water" gap={edit @gaps.water_water}/>
      <ServiceName service={:sewer}/>
      <GapField label="Sewer to water" gap={edit @gaps.water_sewer}/>
      <GapField label="Sewer to sewer" gap={edit @gaps.sewer_sewer}/>
      <ServiceName service={:power}/>
      <GapField label="Power to water" gap={edit @gaps.water_power}/>
      <GapField label="Power to sewer" gap={edit @gaps.sewer_power}/>
      <GapField label="Power to power" gap={edit @gaps.power_power}/>
      <ServiceName service={:telephone}/>
      <GapField label="Telephone to water" gap={edit @gaps.water_telephone}/>
      <GapField label="Telephone to sewer" gap={edit @gaps.sewer_telephone}/>
      <GapField label="Telephone to power" gap={edit @gaps.power_telephone}/>
      <GapField label="Telephone to telephone" gap={edit @gaps.telephone_telephone}/>
      <footer>
        for service in Service.all { <ServiceName service={service}/> }
      </footer>
    </div>
  </div>
}

view GapField(label: Str, edit gap: Draft<Gap>) {
  <div>
    <label class="input">
      <input aria-label="{label} (m)" inputmode="decimal" required value={edit @gap}/>
      <span class="wide-only">"m"</span>
    </label>
  </div>
}

view DiggingFields(edit digging: Draft<Digging>) {
  <div class="card stack">
    <h2>"Trenches"</h2>
    <div class="fields">
      <MeasureField
        label="Working room"
        hint="On each side of a line"
        value={edit @digging.working_room}
      />
      <MeasureField label="Bedding" hint="Dug out under a line" value={edit @digging.bedding}/>
      <MeasureField
        label="Ground to leave"
        hint="Between open trenches"
        value={edit @digging.ground_between}
      />
    </div>
    <h3>"Slope of the walls"</h3>
    <p class="muted">
      "How far each wall leans out for every meter of depth. A shored trench has upright walls."
    </p>
    <div class="fields">
      <MeasureField label={Ground.sand.label} value={edit @digging.sand_slope}/>
      <MeasureField label={Ground.gravel.label} value={edit @digging.gravel_slope}/>
      <MeasureField label={Ground.rock.label} value={edit @digging.rock_slope}/>
    </div>
  </div>
}
