// The part of a field's panel where a supervisor picks it for a second look, and follows that up.
import calls
import icons { Icon }
import ../../src/look_lists { Look }
import ../../src/maps { MappedField }
import ../../src/reports { Report }
import ../../src/second_looks
import ./figures { LossChip, points_apart }

pub view LookPanel(storm_id: Text, field: MappedField, look: Look?, is_own: Bool) {
  live adjuster = calls.deciding_on(field.adjuster_id)

  if look is some(picked) {
    <h3>"Second look"</h3>
    if picked.second is some(second) {
      <Outcome look={picked} second={second}/>
    } else {
      <p role="status">
        if picked.inspector is some(inspector) {
          "Waiting for {inspector.name}."
        } else {
          "Nobody has been sent yet."
        }
      </p>
      if not is_own { <Dispatch look={picked}/> }
    }
  } else if not is_own {
    <button
      class="primary"
      on.click={await Server.second_looks.pick(storm_id, field.square, @adjuster.seen)}
    >
      <Icon name={icons.flag}/>
      "Pick for a second look"
    </button>
  }
}

pub view Outcome(look: Look, second: Report) {
  <div class="row outcome">
    <LossChip loss={second.loss} class="large"/>
    <div>
      <strong>{points_apart(second.loss - look.first.loss)}</strong>
      <p class="muted">"{second.crop.label}, by {look.inspector?.name else ""}"</p>
    </div>
  </div>
  if not second.note.is_blank() { <p class="note">{second.note}</p> }
  <p class="muted">
    if look.was_blind {
      "They hadn't seen the first estimate."
    } else {
      "They could see the first estimate."
    }
  </p>
}

view Dispatch(look: Look) {
  live crew = Server.look_lists.inspectors(look.storm_id)
  live adjuster = calls.deciding_on(look.adjuster.id)
  live inspector = calls.deciding_on(look.inspector?.id)

  <form
    on.submit={
      await Server.second_looks.send(
        look.storm_id, look.square, @adjuster.seen, @inspector.seen, form,
      )
    }
  >
    <div>
      <label>
        if look.inspector is none { "Who should go" } else { "Send someone else" }
        <select name="inspector_id" required>
          <option value="">"Choose someone"</option>
          for person in (@crew else []) if person.id != look.adjuster.id {
            <option value={person.id}>
              "{person.name}{if person.can_see_map { " (can see the map)" } else { "" }}"
            </option>
          }
        </select>
      </label>
    </div>
    <footer>
      <button
        type="button"
        class="ghost"
        on.click={
          await Server.second_looks.withdraw(
            look.storm_id, look.square, @adjuster.seen, @inspector.seen,
          )
        }
      >
        "Withdraw"
      </button>
      <button class="primary">"Send"</button>
    </footer>
  </form>
}
