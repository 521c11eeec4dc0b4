// What an adjuster has entered for a field and not saved. It gets a notice once its form has gone.
import editing { Draft }
import form_state
import ../../share/grid { Square }
import ../../src/maps { StormMap }
import ../../src/reports { Report }
import ../../src/second_looks
import ./kept_entries

// What a form is for.
pub data Place { storm_id: Text, square: Square, is_second_look: Bool = false }

// What a form shows, whether or not it's valid.
pub data Typed { crop: Text = "", loss: Text = "", note: Text = "" }

pub fn Typed.of(report: Report) -> Typed {
  Typed { crop: report.crop.label, loss: "{report.loss}", note: report.note }
}

pub fn Typed.in_form(draft: Draft<Report>) -> Typed {
  if draft.value() is some(report) { return Typed.of(report) }
  Typed {
    crop: draft.crop.value()?.label else "",
    loss: draft.loss.text(),
    note: draft.note.text(),
  }
}

// Forms are numbered from 1 as they open, so that a slow save doesn't clear a later entry.
pub data Entry { key place: Place, storm: Text, typed: Typed, form_number: Int = 0 }

var form_count = 0
var last_closed_form = 0

// Each field's latest entry whose form has gone, until it's saved or dismissed.
var left: List<Entry> = []

// Those that the device has kept from an earlier page, as when a tab was closed.
var inherited: List<Entry> = []

// The reports that have been sent for this place, and not yet answered.
fn on_the_way(place: Place) -> List<Report> {
  sent = if place.is_second_look {
    Server.second_looks.record.pending.map(it => (it.args.storm_id, it.args.square, it.args.report))
  } else {
    added = Server.reports.add.pending.map(it => (it.args.storm_id, it.args.square, it.args.report))
    added + Server.reports.change.pending.map(it => {
      (it.args.storm_id, it.args.square, form_state.typed(it.args.edited))
    })
  }

  sent.filter(it => it.0 == place.storm_id and it.1 == place.square).map(it => it.2)
}

fn is_on_the_way(entry: Entry) -> Bool {
  on_the_way(entry.place).any(report => Typed.of(report) == entry.typed)
}

live latest_by_place = Map.of(@inherited + @left, entry => (entry.place, entry))

// The entries that have a notice.
pub live unsaved = @latest_by_place.values().filter(entry => not is_on_the_way(entry))

pub fn holds_up(storm_id: Str) -> Bool {
  @unsaved.any(entry => entry.place.storm_id == storm_id and not entry.place.is_second_look)
}

// Every form for a field has one of these, which hears it go for whatever reason. `start` is what
// the form shows while it's unchanged.
pub helper watch_form(place: Place, storm: Text, start: Typed, typed: Typed) {
  var form_number = 0
  var changed: Entry? = none
  var sent: Entry? = none
  var is_done = false
  live entry = Entry { place, storm, typed, form_number: @form_number }

  task hear_it_go {
    @form_count += 1
    @form_number = @form_count
    _exit = on_exit(() => leave())
    await until false
  }

  task follow_typing {
    restart on @entry, start, kept_entries.all

    @changed = if typed == start { none } else { @entry }
    if typed != start { kept_entries.own(place) }
  }

  task follow_sending {
    run while is_on_the_way(@entry)

    @sent = @entry
  }

  fn leave() {
    if @is_done { return }
    if @last_closed_form == @form_number { @changed = none }
    latest = (@changed else @sent) else return
    @left.retain(it => it.place != latest.place)
    @left.push(latest)
  }

  // Call this once the field has been saved or removed, even if its form has gone by then.
  pub fn done() {
    @is_done = true
    @left.retain(it => it.place != place or it.form_number > @form_number)
    kept_entries.erase_inherited(place)
  }
}

// Gives up what's in the form that's being closed, but not what it has already sent.
pub fn give_up() { @last_closed_form = @form_count }

pub fn dismiss(place: Place) {
  @left.retain(it => it.place != place)
  @inherited.retain(it => it.place != place)
  kept_entries.erase(place)
}

// Keeps a storm's notices true to its map, while that's on the screen.
pub helper watch_map(storm_id: Text, map: StormMap, chosen: Square?) {
  live drafts = if map.standing is :reporting { map.fields } else { [] }
  live saved = Map.of(@drafts, it => (Place { storm_id, square: it.square }, Typed.of(it.report)))

  // A save may have worked though the page never heard so.
  fn is_saved(entry: Entry) -> Bool {
    @saved.get(entry.place) == entry.typed and on_the_way(entry.place).is_empty()
  }

  task follow {
    restart on @saved, @unsaved, kept_entries.all, chosen

    kept_entries.erase_left(storm_id, chosen)
    found = kept_entries.inherited(storm_id, @saved)
      .map(((place, typed)) => Entry { place, storm: map.details.name, typed })
    @inherited = @inherited.filter(it => it.place.storm_id != storm_id) + found
    @inherited.retain(it => not is_saved(it))
    @left.retain(it => not is_saved(it))
  }
}
