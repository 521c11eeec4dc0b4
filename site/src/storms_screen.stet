// The first screen, which has a card for each storm.
import icons { Icon }
import ../../src/account
import ../../src/storms
import ./layout { Shell }
import ./storm_card { StormCard }
import ./storm_forms { NewStormDialog }

view StormsScreen(before: Text? = none) at "/" in Shell {
  live page = await Server.storms.list(before)
  live is_supervisor = await Server.account.is_supervisor()
  var is_opening = false

  <title>"Storms"</title>
  <header>
    <h1>"Storms"</h1>
    if @is_supervisor {
      <button class="primary" on.click={@is_opening = true}>
        <Icon name={icons.plus}/>
        "New storm"
      </button>
    }
  </header>
  if @is_opening { <NewStormDialog on.close={@is_opening = false}/> }
  if @page.storms.is_empty() {
    <p class="empty">
      if @is_supervisor {
        "No storms yet. Open one after the next hail, and invite your adjusters from People."
      } else {
        "No storms yet. They'll appear here when your supervisor opens one."
      }
    </p>
  }
  <ul class="cards">
    for listed in @page.storms { <StormCard listed={listed}/> }
  </ul>
  <nav class="row">
    if before is not none { <a href="/">"Latest storms"</a> }
    if @page.next is some(next) {
      <a href="/?before={next}" class="end">"Earlier storms"</a>
    }
  </nav>
}
