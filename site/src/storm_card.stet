// One storm in the list, with a sketch of its path.
import locale
import ../../src/overview { Overview }
import ../../src/storms { ListedStorm }
import ./figures { shade }

pub view StormCard(listed: ListedStorm) {
  live details = listed.details

  <li class="card storm-card">
    <svg class="sketch" viewBox="1 1 {@details.columns} {@details.rows}" aria-hidden="true">
      <rect class="land" x="1" y="1" width={@details.columns} height={@details.rows}/>
      for (square, loss) in listed.overview.path key square {
        <rect
          class={if loss is some(percent) { shade(percent) } else { "unseen" }}
          x={square.column}
          y={square.row}
          width="0.92"
          height="0.92"
        />
      }
    </svg>
    <hgroup>
      <h2><a class="cover" href="/storms/{listed.id}">{@details.name}</a></h2>
      <p>
        "{locale.date(@details.date)} · {listed.overview.path.size.with_noun("field", "fields")}"
      </p>
    </hgroup>
    <div class="row"><Badges overview={listed.overview}/></div>
  </li>
}

view Badges(overview: Overview) {
  match overview.standing {
    :reporting if overview.own_count == 0 => <span class="badge">"You haven't started"</span>
    :reporting => <span class="badge warning">
      "You have {overview.own_count.with_noun("draft", "drafts")}"
    </span>
    :finished => <span class="badge success">"Yours are final"</span>
    :supervising => {
      if overview.pattern_count > 0 {
        <span class="badge warning">{overview.pattern_count.with_noun("pattern", "patterns")}</span>
      } else if overview.may_be_storm_count == 0 {
        <span class="badge">"No pattern"</span>
      }
      if overview.may_be_storm_count > 0 {
        <span class="badge">"{overview.may_be_storm_count} may be the storm"</span>
      }
      if overview.unfinished_count > 0 {
        <span class="badge">"{overview.unfinished_count} still reporting"</span>
      }
      if overview.open_look_count > 0 {
        <span class="badge primary">"{overview.open_look_count} to look at again"</span>
      }
    }
  }
}
