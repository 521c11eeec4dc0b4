// The parts of a field's panel where a supervisor voids its estimate, and where those that were
// voided are shown.
import calls
import locale
import widgets/toasts
import ../../src/maps { MappedField }
import ../../src/voiding { VoidedField }
import ./figures { LossChip }
import ./layout { FormDialog }
import ./look_panel { Outcome }
import ./storm_map

pub view VoidButton(storm_id: Text, field: MappedField) {
  live decision = calls.deciding_on(field.adjuster_id)
  var is_asking = false

  <button on.click={@is_asking = true}>"Void this estimate"</button>
  if @is_asking {
    <FormDialog label="Void {field.square}" form_id="void" on.close={@is_asking = false}>
      <form
        id="void"
        key={(storm_id, field.square, field.adjuster_id)}
        on.submit={
          await Server.voiding.void(storm_id, field.square, @decision.seen, form)
          storm_map.focus_square(field.square)
          toasts.show("The estimate is voided.", kind: :success)
        }
      >
        <h2>"Void {field.adjuster}'s {field.report.loss}% at {field.square}?"</h2>
        <p>
          "This can't be undone. It frees the square for anyone who is still reporting, and withdraws a second look that isn't yet recorded."
        </p>
        <div>
          <label>"Reason" <textarea name="reason" required autofocus></textarea></label>
        </div>
        <p class="muted">"{field.adjuster} and the supervisors will see your reason."</p>
        <footer>
          <button type="button" on.click={@is_asking = false}>"Cancel"</button>
          <button class="danger">"Void estimate"</button>
        </footer>
      </form>
    </FormDialog>
  }
}

pub view VoidedEstimate(field: VoidedField) {
  <div class="stack voided">
    <h3>"Voided estimate"</h3>
    <div class="row">
      <LossChip loss={field.report.loss}/>
      "{field.report.crop.label}, assessed by {field.adjuster.name}"
    </div>
    if not field.report.note.is_blank() { <p class="note">{field.report.note}</p> }
    <p class="muted">"Voided by {field.voided_by}, {locale.date_time(field.at)}"</p>
    <p class="note">"Reason: {field.reason}"</p>
    if field.look is some(look) and look.second is some(second) {
      <h4>"Its second look"</h4>
      <Outcome look={look} second={second}/>
    }
  </div>
}
