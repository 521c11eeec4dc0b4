// An adjuster's forms: to report a field, to change a draft, and to make all of them final.
import calls
import drafts { Autosave }
import editing { Draft }
import form_state
import icons { Icon }
import widgets/dialog
import widgets/toasts
import ../../share/crops { Crop }
import ../../share/grid { Square }
import ../../src/maps { MappedField }
import ../../src/reports { Report }
import ../../src/slips { Slip }
import ./entries
import ./field_entry { Place, Typed, crop_label, loss_label, note_label }
import ./kept_entries { FormName }
import ./layout { Field }

// The next field often has the same crop, so a new report starts with the last one's.
var last_crop = Crop.wheat

// The form for a new report and the one for a draft are never shown together.
const form_id = "report"

pub view NewReportForm(storm_id: Text, storm: Text, square: Square, on.done) {
  var first_crop = kept_entries.first_crop(square) else @last_crop
  var draft = Draft<Report>.blank().preset((edit new) => new.crop.set(@first_crop))
  live entry = entries.watch_form(
    Place { storm_id, square },
    storm,
    Typed { crop: @first_crop.label },
    Typed.in_form(@draft),
  )

  <form
    id={form_id}
    edits={edit @draft}
    key={(storm_id, square)}
    on.submit={
      @last_crop = @draft.crop.value() else @last_crop
      await Server.reports.add(storm_id, square, form)
      @entry.done()
      await on.done()
    }
  >
    <ReportFields report={edit @draft}/>
    <Autosave name="{FormName { square, first_crop: @first_crop }}"/>
    <footer><button class="primary">"Save draft"</button></footer>
  </form>
}

pub view DraftEditor(storm_id: Text, storm: Text, field: MappedField, on.done) {
  live decision = calls.deciding_on(field.report)
  var draft = Draft.of(field.report)
  live entry = entries.watch_form(
    Place { storm_id, square: field.square },
    storm,
    Typed.of(field.report),
    Typed.in_form(@draft),
  )

  <form
    id={form_id}
    edits={edit @draft}
    key={(storm_id, field.square)}
    on.submit={
      await Server.reports.change(storm_id, field.square, form)
      @entry.done()
      await on.done()
    }
  >
    <ReportFields report={edit @draft}/>
    <Autosave name="{FormName { square: field.square }}"/>
    <footer>
      <button
        type="button"
        class="ghost"
        on.click={
          question = "Remove your draft for {field.square}?"
          if await dialog.confirm(question, accept: "Remove draft", is_destructive: true) {
            await Server.reports.remove(storm_id, field.square, @decision.seen)
            @entry.done()
            await on.done()
          }
        }
      >
        "Remove"
      </button>
      <button class="primary">"Save changes"</button>
    </footer>
  </form>
}

// The crops are few, and a plain select is easier on a phone than widgets/combobox.
pub view ReportFields(edit report: Draft<Report>) {
  <div class="field-pair">
    <label>
      {crop_label}
      <select value={edit @report.crop} required>
        for crop in Crop.all { <option value={crop.name}>{crop.label}</option> }
      </select>
    </label>
    <Field
      label={loss_label}
      value={edit @report.loss}
      inputmode="numeric"
      autocomplete="off"
      required
      autofocus
    />
  </div>
  <div>
    <label>
      {note_label} <textarea value={edit @report.note} placeholder="Optional"></textarea>
    </label>
  </div>
}

pub view MakeFinalButton(storm_id: Text, drafts: List<MappedField>, slips: List<Slip>) {
  live decision = calls.deciding_on(drafts.map(field => (field.square, field.report)))
  live is_saving = not (Server.reports.add.pending.is_empty()
    and Server.reports.change.pending.is_empty()
    and Server.reports.remove.pending.is_empty())

  <button
    disabled={drafts.is_empty()}
    on.click={
      // What isn't saved by now never can be, and a save that's on its way may yet fail.
      if @is_saving {
        return toasts.show("A draft is still being saved. Try again once it is.", kind: :warning)
      }

      if entries.holds_up(storm_id) {
        return toasts.show(
          "This storm has an unsaved entry. Save it, or dismiss its notice.",
          kind: :warning,
        )
      }

      if form_state.is_dirty(form_id) {
        return toasts.show("Save the field that you're editing, or close it.", kind: :warning)
      }

      caution = "You'll see the neighboring estimates, so you won't be able to add or change any field in this storm."
      is_sure = await dialog.confirm(
        "Make {drafts.size.with_noun("estimate", "estimates")} final?",
        detail: if slips.is_empty() { caution } else { "{caution} {check_first(slips)}" },
        accept: "Make final",
        decline: "Not yet",
      )

      if is_sure {
        await Server.reports.make_final(storm_id, @decision.seen)
        toasts.show("Your estimates are final.", kind: :success)
      }
    }
  >
    <Icon name={icons.lock}/>
    "Make my estimates final"
  </button>
}

const most_named = 10

fn check_first(slips: [Slip]) -> Text {
  named = slips[..min(slips.size, most_named)].map(slip => "{slip.square}")
  unnamed = slips.size - named.size
  rest = if unnamed > 0 { " and {unnamed.with_commas()} more" } else { "" }
  "Check these first: {named.join(", ")}{rest}."
}
