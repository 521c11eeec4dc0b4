// Second looks: the fields that the user has been sent to, and for a supervisor, all that are
// picked.
import editing { Draft }
import locale
import ../../share/crops { Crop }
import ../../src/account
import ../../src/look_lists { Errand }
import ../../src/reports { Report }
import ../../src/second_looks
import ./entries
import ./field_entry { Place, Typed }
import ./figures { LossChip }
import ./layout { FormDialog, Shell }
import ./look_table { LookTable }
import ./report_forms { ReportFields }

view LooksScreen() at "/second-looks" in Shell {
  live errands = await Server.look_lists.mine()
  live is_supervisor = await Server.account.is_supervisor()
  live latest_first = @errands.sorted_by(errand => -errand.date.day_number())

  <title>"Second looks"</title>
  <hgroup>
    <h1>"Second looks"</h1>
    <p>"Another pair of eyes on a field. The result is kept beside the first estimate."</p>
  </hgroup>
  if not @errands.is_empty() {
    <section>
      <h2>"Fields that you've been sent to"</h2>
      <ul class="cards">
        for errand in @latest_first.filter(it => it.found is none)
            key (errand.storm_id, errand.square) {
          <ErrandCard errand={errand}/>
        }

        // A square comes twice if they were sent back after its estimate was voided.
        for index, errand in @latest_first.filter(it => it.found is not none) key index {
          <ErrandCard errand={errand}/>
        }
      </ul>
    </section>
  } else if not @is_supervisor {
    <p class="empty">
      "When a supervisor sends you to take a second look at a field, it'll be here."
    </p>
  }
  if @is_supervisor {
    <section>
      <h2>"All picked fields"</h2>
      <LookTable/>
    </section>
  }
}

view ErrandCard(errand: Errand) {
  var is_recording = false

  <li class="card errand">
    <h3>"Field {errand.square}"</h3>
    <p class="muted">"{errand.storm}, {locale.date(errand.date)}"</p>
    if errand.found is some(found) {
      <p>
        "You found " <LossChip loss={found.loss}/> " lost, in {found.crop.label.lower_ascii()}."
      </p>
    } else {
      <button aria-label="Record {errand.square}, {errand.storm}" on.click={@is_recording = true}>
        "Record what you found"
      </button>
      if @is_recording {
        <RecordDialog
          errand={errand}
          on.close={
            entries.give_up(place_of(errand))
            @is_recording = false
          }
        />
      }
    }
  </li>
}

fn place_of(errand: Errand) -> Place {
  Place { storm_id: errand.storm_id, square: errand.square, is_second_look: true }
}

view RecordDialog(errand: Errand, on.close) {
  var draft = Draft<Report>.blank().preset((edit new) => new.crop.set(:wheat))
  live entry = entries.watch_form(
    place_of(errand),
    errand.storm,
    Typed { crop: Crop.wheat.label },
    Typed.in_form(@draft),
  )

  <FormDialog label="Second look at {errand.square}" form_id="finding" on.close={on.close()}>
    <form
      id="finding"
      edits={edit @draft}
      key={(errand.storm_id, errand.square)}
      on.submit={
        await Server.second_looks.record(errand.storm_id, errand.square, form)
        @entry.done()
      }
    >
      <h2>"Second look at {errand.square}"</h2>
      <ReportFields report={edit @draft}/>
      <p class="muted">"This goes to the supervisors, and can't be changed afterward."</p>
      <footer>
        <button type="button" on.click={on.close()}>"Cancel"</button>
        <button class="primary">"Record"</button>
      </footer>
    </form>
  </FormDialog>
}
