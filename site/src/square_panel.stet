// What's known of one square, and what the user can do there.
import icons { Icon }
import ../../share/grid { Square }
import ../../src/maps { MappedField, StormMap }
import ../../src/review { Review }
import ../../src/slips { Slip }
import ../../src/steps { Step }
import ./entries
import ./field_entry { Place }
import ./figures { LossChip, brief, points_apart }
import ./look_panel { LookPanel }
import ./report_forms { DraftEditor, NewReportForm }
import ./void_panel { VoidButton, VoidedEstimate }

// What's on a square, as far as the user may see.
type Occupant = shown(MappedField) | hidden | free

fn occupant_of(map: StormMap, square: Square) -> Occupant {
  if map.fields.first_where(it => it.square == square) is some(field) { return :shown(field) }
  if map.taken.has(square) { :hidden } else { :free }
}

pub view SquarePanel(storm_id: Text, map: StormMap, square: Square, on.close: Square) {
  <header class="row">
    <h2>"Field {square}"</h2>
    <button
      class="ghost icon end"
      aria-label="Close"
      on.click={
        entries.give_up(Place { storm_id, square })
        on.close(square)
      }
    >
      <Icon name={icons.x}/>
    </button>
  </header>
  match map.standing {
    :reporting => <ForReporter
      storm_id={storm_id}
      map={map}
      square={square}
      on.done={on.close(square)}
    />
    :finished | :supervising => <ForReader storm_id={storm_id} map={map} square={square}/>
  }
  for field in map.voided.filter(it => it.square == square) key field.adjuster.id {
    <VoidedEstimate field={field}/>
  }
}

// For an adjuster who is still reporting, and so is shown only their own drafts. A save may take
// this view away, so `on.done` is awaited.
view ForReporter(storm_id: Text, map: StormMap, square: Square, on.done) {
  live occupant = occupant_of(map, square)
  live storm = map.details.name

  match @occupant {
    :shown(draft) => {
      if map.slips.first_where(it => it.square == square) is some(slip) {
        <SlipWarning slip={slip}/>
      }
      <DraftEditor storm_id={storm_id} storm={@storm} field={draft} on.done={await on.done()}/>
    }
    :hidden => <p class="muted">
      "Another adjuster has this field. You'll see their estimate once you're both final."
    </p>
    :free => <NewReportForm
      storm_id={storm_id}
      storm={@storm}
      square={square}
      on.done={await on.done()}
    />
  }
}

// For a finished adjuster or a supervisor, who is shown every final estimate.
view ForReader(storm_id: Text, map: StormMap, square: Square) {
  live occupant = occupant_of(map, square)

  match @occupant {
    :shown(field) => {
      <FieldFacts field={field}/>
      <StepsAround square={square} steps={map.steps}/>
      if map.review is some(review) {
        <ForSupervisor storm_id={storm_id} field={field} review={review}/>
      }
    }
    :hidden => <p class="muted">
      "An adjuster has this field, and their estimate isn't final yet."
    </p>
    :free => if map.voided.any(it => it.square == square) {
      <p class="muted">"This square is free for anyone who is still reporting."</p>
    } else {
      <p class="muted">"Nobody has reported this field."</p>
    }
  }
}

// What a supervisor gets as well, at a final estimate.
view ForSupervisor(storm_id: Text, field: MappedField, review: Review) {
  live is_own = review.own.has(field.square)

  // The keys start these over if another estimate takes this one's place.
  <LookPanel
    key={field.adjuster_id}
    storm_id={storm_id}
    field={field}
    look={review.looks.first_where(it => it.square == field.square)}
    is_own={@is_own}
  />
  if @is_own {
    <p class="muted">"This is your own field, so leave it to another supervisor."</p>
  } else {
    <VoidButton key={field.adjuster_id} storm_id={storm_id} field={field}/>
  }
}

view SlipWarning(slip: Slip) {
  <div class="alert warning slip">
    <p>
      "Far {slip.way.name} its neighbors: "
      for index, neighbor in slip.neighbors key index {
        if index > 0 { ", " }
        <span style.white-space="nowrap">"{neighbor.square} {neighbor.loss}%"</span>
      }
      "."
    </p>
  </div>
}

view FieldFacts(field: MappedField) {
  <div class="row facts">
    <LossChip loss={field.report.loss} class="large"/>
    <div>
      <strong>{field.report.crop.label}</strong>
      <p class="muted">"Assessed by {field.adjuster}"</p>
    </div>
  </div>
  if not field.report.note.is_blank() { <p class="note">{field.report.note}</p> }
}

view StepsAround(square: Square, steps: List<Step>) {
  live around = steps.filter(step => step.high.square == square or step.low.square == square)

  if @around.is_empty() {
    <p class="muted">"No other adjuster has the same crop across a fence from it."</p>
  } else {
    <h3>"Across the fence"</h3>
    <ul class="list neighbors">
      for step in @around key (step.high.square, step.low.square) {
        (own, other) = if step.high.square == square {
          (step.high, step.low)
        } else {
          (step.low, step.high)
        }
        <li>
          <div>
            "{other.square}, {other.adjuster}" <small>{points_apart(other.loss - own.loss)}</small>
            <small class="slope">{slope_of(step)}</small>
          </div>
          <LossChip loss={other.loss}/>
        </li>
      }
    </ul>
  }
}

// It names the way that it crosses, since that may be toward either field.
fn slope_of(step: Step) -> Text {
  (some(slope), some(left_over)) = (step.slope, step.left_over) else return "Not checked"
  "Toward {step.high.square}: slope {brief(slope)}, left over {brief(left_over)}"
}
