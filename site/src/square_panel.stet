// What's known of one square, and what the user can do there.
import icons { Icon }
import ../../share/grid { Square }
import ../../src/maps { MappedField, StormMap }
import ../../src/slips { Slip }
import ../../src/steps { Step }
import ./entries
import ./field_entry { Place }
import ./figures { LossChip, brief, points_apart }
import ./look_panel { LookPanel }
import ./report_forms { DraftEditor, NewReportForm }
import ./void_panel { VoidButton, VoidedEstimate }

pub view SquarePanel(storm_id: Text, map: StormMap, square: Square, on.close: Square) {
  live field = map.fields.first_where(it => it.square == square)
  live voided = map.voided.filter(it => it.square == square)

  <header class="row">
    <h2>"Field {square}"</h2>
    <button
      class="ghost icon end"
      aria-label="Close"
      on.click={
        entries.give_up(Place { storm_id, square })
        on.close(square)
      }
    >
      <Icon name={icons.x}/>
    </button>
  </header>
  if @field is some(field) {
    if map.standing is :reporting {
      if map.slips.first_where(it => it.square == square) is some(slip) {
        <SlipWarning slip={slip}/>
      }
      <DraftEditor
        storm_id={storm_id}
        storm={map.details.name}
        field={field}
        on.done={on.close(square)}
      />
    } else {
      <FieldFacts field={field}/>
      <StepsAround square={square} steps={map.steps}/>
      if map.review is some(review) {
        is_own = review.own.has(square)

        // The keys start these over if another estimate takes this one's place.
        <LookPanel
          key={field.adjuster_id}
          storm_id={storm_id}
          field={field}
          look={review.looks.first_where(it => it.square == square)}
          is_own={is_own}
        />
        if is_own {
          <p class="muted">"This is your own field, so leave it to another supervisor."</p>
        } else {
          <VoidButton key={field.adjuster_id} storm_id={storm_id} field={field}/>
        }
      }
    }
  } else if not map.taken.has(square) {
    if map.standing is :reporting {
      <NewReportForm
        storm_id={storm_id}
        storm={map.details.name}
        square={square}
        on.done={on.close(square)}
      />
    } else if @voided.is_empty() {
      <p class="muted">"Nobody has reported this field."</p>
    } else {
      <p class="muted">"This square is free for anyone who is still reporting."</p>
    }
  } else if map.standing is :reporting {
    <p class="muted">
      "Another adjuster has this field. You'll see their estimate once you're both final."
    </p>
  } else {
    <p class="muted">"An adjuster has this field, and their estimate isn't final yet."</p>
  }
  for field in @voided key field.adjuster.id { <VoidedEstimate field={field}/> }
}

view SlipWarning(slip: Slip) {
  <div class="alert warning slip">
    <p>
      "Far {slip.way.name} its neighbors: "
      for index, neighbor in slip.neighbors key index {
        if index > 0 { ", " }
        <span style.white-space="nowrap">"{neighbor.square} {neighbor.loss}%"</span>
      }
      "."
    </p>
  </div>
}

view FieldFacts(field: MappedField) {
  <div class="row facts">
    <LossChip loss={field.report.loss} class="large"/>
    <div>
      <strong>{field.report.crop.label}</strong>
      <p class="muted">"Assessed by {field.adjuster}"</p>
    </div>
  </div>
  if not field.report.note.is_blank() { <p class="note">{field.report.note}</p> }
}

view StepsAround(square: Square, steps: List<Step>) {
  live around = steps.filter(step => step.high.square == square or step.low.square == square)

  if @around.is_empty() {
    <p class="muted">"No other adjuster has the same crop across a fence from it."</p>
  } else {
    <h3>"Across the fence"</h3>
    <ul class="list neighbors">
      for step in @around key (step.high.square, step.low.square) {
        (own, other) = if step.high.square == square {
          (step.high, step.low)
        } else {
          (step.low, step.high)
        }
        <li>
          <div>
            "{other.square}, {other.adjuster}" <small>{points_apart(other.loss - own.loss)}</small>
            <small class="slope">{slope_of(step)}</small>
          </div>
          <LossChip loss={other.loss}/>
        </li>
      }
    </ul>
  }
}

// It names the way that it crosses, since that may be toward either field.
fn slope_of(step: Step) -> Text {
  (some(slope), some(left_over)) = (step.slope, step.left_over) else return "Not checked"
  "Toward {step.high.square}: slope {brief(slope)}, left over {brief(left_over)}"
}
