// The supervisor's forms for a storm's name, date and map.
import calls
import editing { Draft }
import locale
import router
import time
import ../../src/storms { StormDetails }
import ./layout { Field, FormDialog }

pub view NewStormDialog(on.close) {
  var today = locale.local_date(Clock.now()) else time.date(Clock.now())
  var draft = Draft<StormDetails>.blank().preset((edit new) => {
    new.date.set(@today)
    new.columns.set(12)
    new.rows.set(8)
  })

  <FormDialog label="New storm" form_id="new-storm" on.close={on.close()}>
    <form
      id="new-storm"
      edits={edit @draft}
      key={1}
      on.submit={
        id = await Server.storms.open(form)
        router.push("/storms/{id}")
      }
    >
      <h2>"New storm"</h2>
      <StormFields storm={edit @draft}/>
      <footer>
        <button type="button" on.click={on.close()}>"Cancel"</button>
        <button class="primary">"Open storm"</button>
      </footer>
    </form>
  </FormDialog>
}

pub view EditStormDialog(id: Text, details: StormDetails, is_empty: Bool, on.close) {
  live decision = calls.deciding_on(details)
  var draft = Draft.of(details)

  <FormDialog label="Edit storm" form_id="edit-storm" on.close={on.close()}>
    <form
      id="edit-storm"
      edits={edit @draft}
      key={id}
      on.submit={
        await Server.storms.change(id, form)
        await on.close()
      }
    >
      <h2>"Edit storm"</h2>
      <StormFields storm={edit @draft}/>
      <footer>
        if is_empty {
          <button
            type="button"
            class="danger"
            on.click={
              await Server.storms.delete(id, @decision.seen)
              router.push("/")
            }
          >
            "Delete storm"
          </button>
        }
        <button type="button" on.click={on.close()}>"Cancel"</button>
        <button class="primary">"Save"</button>
      </footer>
    </form>
  </FormDialog>
}

view StormFields(edit storm: Draft<StormDetails>) {
  <Field label="Name" value={edit @storm.name} placeholder="Where it hit" required autofocus/>
  <Field label="Date of the hail" type="date" value={edit @storm.date} required/>
  <div class="field-pair">
    <Field label="Fields west to east" inputmode="numeric" value={edit @storm.columns} required/>
    <Field label="Fields north to south" inputmode="numeric" value={edit @storm.rows} required/>
  </div>
  <p class="muted">"A1 is the northwest corner. The map can grow to the east and south later."</p>
}
