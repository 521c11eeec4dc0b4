// The supervisor's list of who has reported a storm, and who hasn't finished.
import avatar { Avatar }
import calls
import locale
import widgets/dialog
import ../../src/crew { Progress }

pub view CrewList(storm_id: Text, crew: List<Progress>) {
  if crew.is_empty() { <p class="empty">"Nobody has reported a field yet."</p> }
  <ul class="list crew" tabindex="-1">
    for progress in crew key progress.adjuster.id {
      <li>
        <Avatar name={progress.adjuster.name}/>
        <div>
          {progress.adjuster.name}
          <small>
            if progress.final_at is some(moment) {
              "{progress.field_count.with_noun("field", "fields")}, final since {locale.date_time(moment)}"
            } else {
              {progress.field_count.with_noun("draft", "drafts")}
            }
          </small>
        </div>
        if progress.final_at is none {
          <ClearButton storm_id={storm_id} progress={progress}/>
          <span class="status warning">"Reporting"</span>
        } else {
          <span class="status success">"Final"</span>
        }
      </li>
    }
  </ul>
}

view ClearButton(storm_id: Text, progress: Progress) {
  live decision = calls.deciding_on(progress.field_count)

  <button
    class="ghost small"
    aria-label="Clear {progress.adjuster.name}'s drafts"
    on.click={
      is_sure = await dialog.confirm(
        "Delete {progress.adjuster.name}'s {progress.field_count.with_noun("draft", "drafts")}?",
        detail: "This is for someone who won't finish. It frees their squares for others, and can't be undone.",
        accept: "Delete drafts",
        is_destructive: true,
      )

      if is_sure {
        await Server.crew.clear_drafts(storm_id, progress.adjuster.id, @decision.seen)
      }
    }
  >
    "Clear drafts"
  </button>
}
