// What becomes of an entry that isn't saved (rules 26 to 28). It's in one of two places:
//
// 1. In its form, where `watch_form` follows it. If it's saved there, or given up before it's sent,
//    that's the end of it.
// 2. In `left_behind`, once its form has gone. There it has a notice, unless it's still on its way
//    to the server. It goes when its field is saved or removed, when a later form leaves another
//    entry for that field, or when it's dismissed.
//
// A reload or a closed tab loses both, so the device keeps a copy of what's in a storm's form
// (kept_entries.stet). On the next page, Stet puts that back in its form if the form opens. Until
// then `watch_map` has it in `left_behind`, as an entry from an earlier page.
import form_state
import ../../share/grid { Square }
import ../../src/maps { StormMap }
import ../../src/reports { Report }
import ../../src/second_looks
import ./field_entry { Entry, Place, Typed }
import ./kept_entries

// The oldest come first, and so those from earlier pages do.
var left_behind: List<Entry> = []

live latest_by_place = Map.of(@left_behind, entry => (entry.place, entry))

// The entries that have a notice.
pub live unsaved = @latest_by_place.values().filter(entry => not is_on_the_way(entry))

pub fn holds_up(storm_id: Str) -> Bool {
  @unsaved.any(entry => entry.place.storm_id == storm_id and not entry.place.is_second_look)
}

pub fn dismiss(place: Place) {
  @left_behind.retain(it => it.place != place)
  kept_entries.erase(place)
}

// The reports that have been sent for this place, and not yet answered.
fn on_the_way(place: Place) -> List<Report> {
  sent = if place.is_second_look {
    Server.second_looks.record.pending.map(it => (it.args.storm_id, it.args.square, it.args.report))
  } else {
    added = Server.reports.add.pending.map(it => (it.args.storm_id, it.args.square, it.args.report))
    added + Server.reports.change.pending.map(it => {
      (it.args.storm_id, it.args.square, form_state.typed(it.args.edited))
    })
  }

  sent.filter(it => it.0 == place.storm_id and it.1 == place.square).map(it => it.2)
}

fn is_on_the_way(entry: Entry) -> Bool {
  on_the_way(entry.place).any(report => Typed.of(report) == entry.typed)
}

// ## Following a form

// Forms are numbered, so that a slow save from one doesn't end the entry that a later one left.
var form_count = 0

// Where Close or Cancel has been pressed, if no form has opened there since. A panel's Close is
// outside its form, and can't reach that form's `watch_form`, so it leaves word here.
var given_up: Place? = none

// Gives up what's in this place's form, which is about to go, but not what it has already sent.
pub fn give_up(place: Place) { @given_up = place }

// Every form for a field has one of these, which hears it go for whatever reason. `start` is what
// the form shows while it's unchanged.
pub helper watch_form(place: Place, storm: Text, start: Typed, typed: Typed) {
  var form_number = 0
  var changed: Entry? = none
  var sent: Entry? = none
  var is_done = false
  live entry = Entry { place, storm, typed, origin: :form(@form_number) }

  task hear_it_go {
    @form_count += 1
    @form_number = @form_count
    if @given_up == place { @given_up = none }
    _exit = on_exit(() => leave())
    await until false
  }

  task follow_typing {
    restart on @entry, start, kept_entries.all

    @changed = if typed == start { none } else { @entry }
    if typed != start { kept_entries.adopt(place) }
  }

  task follow_sending {
    run while is_on_the_way(@entry)

    @sent = @entry
  }

  fn leave() {
    if @is_done { return }
    if @given_up == place { @changed = none }
    latest = (@changed else @sent) else return
    end_entries_up_to(latest.place, @form_number)
    @left_behind.push(latest)
  }

  // Call this once the field has been saved or removed, even if its form has gone by then.
  pub fn done() {
    @is_done = true
    end_entries_up_to(place, @form_number)
    kept_entries.erase_from_earlier_pages(place)
  }
}

// Ends what this form left at this place, or an earlier form on this page did.
fn end_entries_up_to(place: Place, form_number: Int) {
  @left_behind.retain(it => {
    not (it.place == place and it.origin is :form(number) and number <= form_number)
  })
}

// ## Following a map

// Keeps a storm's notices true to its map and to the device's copies, while it's on the screen.
pub helper watch_map(storm_id: Text, map: StormMap, chosen: Square?) {
  live drafts = if map.standing is :reporting { map.fields } else { [] }
  live saved = Map.of(@drafts, it => (Place { storm_id, square: it.square }, Typed.of(it.report)))

  // A save may have worked though the page never heard so.
  fn is_saved(entry: Entry) -> Bool {
    @saved.get(entry.place) == entry.typed and on_the_way(entry.place).is_empty()
  }

  task follow {
    restart on @saved, @unsaved, kept_entries.all, chosen

    kept_entries.erase_adopted(storm_id, chosen)
    in_other_storms =
      @left_behind.filter(it => it.origin is :earlier_page and it.place.storm_id != storm_id)
    in_this_storm = kept_entries.from_earlier_pages(storm_id, map.details.name, @saved)
    from_this_page = @left_behind.filter(it => it.origin is :form(_))
    @left_behind = (in_other_storms + in_this_storm + from_this_page).filter(it => not is_saved(it))
  }
}
