// Compares the whole server with a plain model of NOTES.md, on a storm of four fields.
import calls { Edit, Seen }
import random
import sim
import tasks
import server/scenarios { TestClient, kill, start }
import ../share/crops { Loss }
import ./crew
import ./helpers/accounts { invited, signed_in }
import ./helpers/requests { at, hail, open_storm, void_call, wheat }
import ./look_lists
import ./main { play }
import ./maps
import ./people
import ./reports
import ./second_looks
import ./storms

with scenarios

type Person = ann | bo | cy

// Each of these shares a side with the next, and the last with the first.
table Plot | label: Str {
  a1       | "A1"
  b1       | "B1"
  b2       | "B2"
  a2       | "A2"
}

type Action =
  | add(Person, Plot, Loss)
  | change(Person, Plot, Loss)
  | remove(Person, Plot)
  | make_final(Person)
  | promote(Person)
  | demote(Person)
  | edit_storm(Person)
  | clear(by: Person, whose: Person)
  | pick(by: Person, Plot, whose: Person)
  | send(by: Person, Plot, whose: Person, inspector: Person)
  | withdraw(by: Person, Plot, whose: Person)
  | record(Person, Plot, Loss)
  | void(by: Person, Plot, whose: Person)

data Entry { owner: Person, loss: Loss }
data Pick { inspector: Person? = none, found: Loss? = none }
data VoidedEntry { plot: Plot, entry: Entry, by: Person, recorded: Pick? }

data Model {
  entries: Map<Plot, Entry> = Map(),
  picks: Map<Plot, Pick> = Map(),
  voided: List<VoidedEntry> = [],
  finished: Set<Person> = Set(),
  supervisors: Set<Person> = Set(),
}

fn Model.plots_of(self, person: Person) -> List<Plot> {
  Plot.all.filter(plot => @entries.get(plot)?.owner == person)
}

fn Model.supervises(self, person: Person) -> Bool {
  @supervisors.has(person) and (@finished.has(person) or @plots_of(person).is_empty())
}

// `whose` is the adjuster whose estimate their page showed there.
fn Model.oversees(self, person: Person, plot: Plot, whose: Person) -> Bool {
  @supervises(person) and whose != person and @plots_of(whose).has(plot)
}

fn Model.reports(self, person: Person) -> Bool {
  not @finished.has(person) and not @supervises(person)
}

fn Model.is_final(self, plot: Plot) -> Bool {
  @entries.get(plot) is some(entry) and @finished.has(entry.owner)
}

fn Model.is_open(self, plot: Plot) -> Bool { @picks.get(plot) is some(pick) and pick.found is none }

fn Model.allows(self, action: Action) -> Bool {
  match action {
    :add(who, plot, _) => @reports(who) and not @entries.has(plot)
    :change(who, plot, _) | :remove(who, plot) => @reports(who) and @plots_of(who).has(plot)
    :make_final(who) => @reports(who) and not @plots_of(who).is_empty()
    :promote(_) | :demote(_) => true
    :edit_storm(who) => @supervises(who)
    :clear(who, whose) => @supervises(who) and not @finished.has(whose)
    :pick(who, plot, whose) =>
      @oversees(who, plot, whose) and @is_final(plot) and not @picks.has(plot)
    :send(who, plot, whose, inspector) =>
      @oversees(who, plot, whose) and @is_open(plot) and not @plots_of(inspector).has(plot)
    :withdraw(who, plot, whose) => @oversees(who, plot, whose) and @is_open(plot)
    :record(who, plot, _) => @is_open(plot) and @picks[plot].inspector == who
    :void(who, plot, whose) => @oversees(who, plot, whose) and @is_final(plot)
  }
}

fn Model.apply(edit self, action: Action) {
  match action {
    :add(owner, plot, loss) | :change(owner, plot, loss) => @entries[plot] = Entry { owner, loss }
    :remove(_, plot) => _ = @entries.swap_remove(plot)
    :make_final(who) => _ = @finished.add(who)
    :promote(who) => _ = @supervisors.add(who)
    :demote(who) => {
      could_see_any = Plot.all.any(plot => @is_final(plot)) or not @voided.is_empty()
      if @supervises(who) and could_see_any { _ = @finished.add(who) }
      _ = @supervisors.swap_remove(who)
    }
    :edit_storm(_) => {}
    :clear(_, whose) => @entries.retain((_, entry) => entry.owner != whose)
    :pick(_, plot, _) => @picks[plot] = Pick {}
    :send(_, plot, _, inspector) => @picks[plot] = Pick { inspector }
    :withdraw(_, plot, _) => _ = @picks.swap_remove(plot)
    :record(who, plot, loss) => @picks[plot] = Pick { inspector: who, found: loss }
    :void(by, plot, _) => {
      (entry, pick) = (@entries.swap_remove(plot) else never, @picks.swap_remove(plot))
      recorded = if pick?.found is none { none } else { pick }
      @voided.push(VoidedEntry { plot, entry, by, recorded })
    }
  }
}

// What one person is shown, with each list sorted. Only a supervisor has `pairs` and `looks`.
data View {
  fields: List<Text>,
  voided: List<Text>,
  slips: List<Text>,
  steps: List<Int>,
  errands: List<Text>,
  pairs: List<Text>?,
  looks: List<Text>?,
}

fn figure(loss: Loss?) -> Text {
  if loss is some(n) { "{n}" } else { "-" }
}

fn Model.look_count(self, whose: Person, other: Person) -> Int {
  @picks.count(
    (plot, pick) => @entries[plot].owner == whose
      and pick.found is not none
      and pick.inspector != other
  )
}

// Every field here is wheat.
fn Model.slips_of(self, who: Person) -> List<Text> {
  drafts = @plots_of(who).filter(plot => not @is_final(plot))
  drafts.filter_map(plot => {
    around = drafts.filter(other => (Int(other) + Int(plot)) % 2 == 1)
    gaps = around.map(other => Int(@entries[plot].loss - @entries[other].loss))
    way = if (try gaps.min()) >= 40 {
      "above"
    } else if (try gaps.max()) <= -40 {
      "below"
    } else {
      return none
    }

    "{plot.label} {way} {gaps.size}"
  })
}

fn Model.view(self, who: Person) -> View {
  shown =
    Plot.all.filter(plot => @plots_of(who).has(plot) or (@is_final(plot) and not @reports(who)))
  var fences = List<(Entry, Entry)>()
  for plot in shown {
    next = Plot.all[(Int(plot) + 1) % 4]
    if shown.has(next) and @entries[plot].owner != @entries[next].owner {
      fences.push((@entries[plot], @entries[next]))
    }
  }

  var patterns = List<Text>()
  for high in Person.all {
    for low in Person.all {
      both_ways = fences + fences.map(((a, b)) => (b, a))
      shared = both_ways.filter(((a, b)) => a.owner == high and b.owner == low)

      // Four in five of three or four fences is all of them.
      if shared.size >= 3 and shared.all(((a, b)) => a.loss > b.loss) {
        // No fence on this map has a square behind it. marks_model.tests has larger maps.
        counts = "{@look_count(high, low)} {@look_count(low, high)}"
        patterns.push("{high.name} over {low.name} not_checked {counts}")
      }
    }
  }

  looks = @picks.map((plot, pick) => "{plot.label} {@entries[plot].loss} {figure(pick.found)}")
  sent_to = Plot.all.filter(plot => @picks.get(plot)?.inspector == who)
  var errands = sent_to.map(plot => "{plot.label} {figure(@picks[plot].found)}")
  var voided = List<Text>()
  for VoidedEntry { plot, entry, by, recorded } in @voided {
    if recorded?.inspector == who { errands.push("{plot.label} {figure(recorded?.found)}") }
    if entry.owner == who or @supervises(who) {
      found = figure(if @supervises(who) { recorded?.found } else { none })
      voided.push("{plot.label} {entry.owner.name} {entry.loss} {found} {by.name}")
    }
  }

  View {
    fields: shown
      .map(plot => "{plot.label} {@entries[plot].owner.name} {@entries[plot].loss}")
      .sorted(),
    voided: voided.sorted(),
    slips: @slips_of(who).sorted(),
    steps: fences.map(((a, b)) => Int(a.loss - b.loss).abs()).sorted(),
    errands: errands.sorted(),
    pairs: if @supervises(who) { patterns } else { none },
    looks: if @supervises(who) { looks.sorted() } else { none },
  }
}

// ## The real server

data Crew { storm: Text, admin: TestClient, clients: List<TestClient>, ids: List<Text> }

fn Crew.new() -> Crew {
  people = Person.all.map(person => invited(person.name))
  Crew {
    storm: open_storm(),
    admin: signed_in("admin"),
    clients: people.map(it => it.0),
    ids: people.map(it => it.1),
  }
}

fn Crew.view(self, who: Person) -> View {
  client = @clients[Int(who)]
  (map, errands) =
    (client.send(Server.maps.of_storm(@storm)), client.send(Server.look_lists.mine()))
  View {
    fields: map.fields.map(it => "{it.square} {it.adjuster} {it.report.loss}").sorted(),
    voided: map.voided
      .map(it => {
        "{it.square} {it.adjuster.name} {it.report.loss} {figure(it.look?.second?.loss)} {it.voided_by}"
      })
      .sorted(),
    slips: map.slips.map(it => "{it.square} {it.way.name} {it.neighbors.size}").sorted(),
    steps: map.steps.map(step => step.points).sorted(),
    errands: errands.map(it => "{it.square} {figure(it.found?.loss)}").sorted(),
    pairs: map.review.map(review => {
      review.pairs.filter(it => it.verdict is :pattern).map(it => {
        (some(mark), some(readings)) = (it.mark, it.readings) else never
        counts = "{readings.higher.look_count} {readings.lower.look_count}"
        "{it.higher.name} over {it.lower.name} {mark.name} {counts}"
      })
    }),
    looks: map.review.map(review => {
      review.looks.map(it => "{it.square} {it.first.loss} {figure(it.second?.loss)}").sorted()
    }),
  }
}

// Returns whether it worked. Wherever a call says what its sender saw, that's taken from `seen`, so
// a guess at something hidden is always right.
fn Crew.attempt(self, action: Action, seen: Model) -> Bool {
  reply = match action {
    :add(who, plot, loss) =>
      @by(who).post_call(Server.reports.add(@storm, at(plot.label), wheat(loss)))
    :change(who, plot, loss) => {
      edited = Edit.of(seen.report_at(plot), wheat(loss))
      @by(who).post_call(Server.reports.change(@storm, at(plot.label), edited))
    }
    :remove(who, plot) => @by(who)
      .post_call(Server.reports.remove(@storm, at(plot.label), Seen.of(seen.report_at(plot))))
    :make_final(who) => {
      drafts = seen.plots_of(who).map(plot => (at(plot.label), seen.report_at(plot)))
      @by(who).post_call(Server.reports.make_final(@storm, Seen.of(drafts.sorted_by(it => it.0))))
    }
    :promote(who) => @admin.post_call(Server.people.set_role(@ids[Int(who)], :supervisor))
    :demote(who) => @admin.post_call(Server.people.set_role(@ids[Int(who)], :adjuster))
    :edit_storm(who) => @by(who).post_call(Server.storms.change(@storm, Edit.of(hail(), hail())))
    :clear(who, whose) => {
      count = Seen<Int>.of(seen.plots_of(whose).size)
      @by(who).post_call(Server.crew.clear_drafts(@storm, @ids[Int(whose)], count))
    }
    :pick(who, plot, whose) =>
      @by(who).post_call(Server.second_looks.pick(@storm, at(plot.label), @seeing(whose)))
    :send(who, plot, whose, inspector) => {
      (sent, id) = (@sent_to(plot, seen), @ids[Int(inspector)])
      @by(who).post_call(Server.second_looks.send(@storm, at(plot.label), @seeing(whose), sent, id))
    }
    :withdraw(who, plot, whose) => {
      sent = @sent_to(plot, seen)
      @by(who).post_call(Server.second_looks.withdraw(@storm, at(plot.label), @seeing(whose), sent))
    }
    :record(who, plot, loss) =>
      @by(who).post_call(Server.second_looks.record(@storm, at(plot.label), wheat(loss)))
    :void(who, plot, whose) => @by(who).post_call(void_call(@storm, plot.label, @ids[Int(whose)]))
  }

  // A 500 would mean that only the store's rules had stopped it.
  expect reply.status() < 500
  reply.status() == 200
}

fn Crew.by(self, who: Person) -> read TestClient { @clients[Int(who)] }

fn Crew.seeing(self, whose: Person) -> Seen<Text> { Seen.of(@ids[Int(whose)]) }

fn Crew.sent_to(self, plot: Plot, seen: Model) -> Seen<Text?> {
  Seen.of(seen.picks.get(plot)?.inspector.map(who => copy @ids[Int(who)]))
}

fn Model.report_at(self, plot: Plot) -> reports.Report { wheat(@entries.get(plot)?.loss else 0) }

// ## Choosing actions

// Gives every action, grouped by its kind.
fn actions_by_kind(loss: Loss) -> List<List<Action>> {
  places = Person.all.flat_map(who => Plot.all.map(plot => (who, plot)))
  estimates = places.flat_map(((who, plot)) => Person.all.map(whose => (who, plot, whose)))
  [
    places.map(((who, plot)) => Action.add(who, plot, loss)),
    places.map(((who, plot)) => Action.change(who, plot, loss)),
    places.map(((who, plot)) => Action.remove(who, plot)),
    Person.all.map(who => Action.make_final(who)),
    Person.all.map(who => Action.promote(who)),
    Person.all.map(who => Action.demote(who)),
    Person.all.map(who => Action.edit_storm(who)),
    Person.all.flat_map(who => Person.all.map(whose => Action.clear(who, whose))),
    estimates.map(((who, plot, whose)) => Action.pick(who, plot, whose)),
    estimates.flat_map(
      ((who, plot, whose)) => Person.all.map(other => Action.send(who, plot, whose, other))
    ),
    estimates.map(((who, plot, whose)) => Action.withdraw(who, plot, whose)),
    places.map(((who, plot)) => Action.record(who, plot, loss)),
    estimates.map(((who, plot, whose)) => Action.void(who, plot, whose)),
  ]
}

fn any_action(edit rng: random.Rng) -> Action {
  kind = rng.choice(actions_by_kind(rng.below(101))) else never
  rng.choice(kind) else never
}

// Most actions are refused, so a run of just any would get nowhere.
fn allowed_action(edit rng: random.Rng, model: Model) -> Action {
  kinds = actions_by_kind(rng.below(101)).map(kind => kind.filter(action => model.allows(action)))
  kind = rng.choice(kinds.filter(it => not it.is_empty())) else never
  rng.choice(kind) else never
}

// Drafts to begin with. One run in four has a pattern waiting, which chance would seldom make.
fn opening(edit rng: random.Rng) -> List<Action> {
  if rng.below(4) == 0 {
    return [:add(:ann, :a1, 60), :add(:bo, :b1, 40), :add(:ann, :b2, 70), :add(:bo, :a2, 55)]
  }

  Plot.all[..rng.below(5)].map(
    plot => Action.add(rng.choice(Person.all) else never, plot, rng.below(101))
  )
}

// Takes the action in both, and returns whether it worked.
fn take_step(crew: Crew, edit model: Model, action: Action) -> Bool {
  has_worked = crew.attempt(action, model)
  expect (action, has_worked) == (action, model.allows(action))
  if has_worked { model.apply(action) }
  has_worked
}

test "the server agrees with the model, and nobody writes after seeing a neighbor" (
  seed: sim.Seed,
) {
  set_time_limit(5m)
  play(() => {
    crew = Crew()
    var rng = random.new(seed), model = Model {}, has_seen = Set<Person>()
    for action in opening(edit rng) { _ = take_step(crew, edit model, action) }
    for _ in 0..40 {
      action = if rng.chance(0.6) { allowed_action(edit rng, model) } else { any_action(edit rng) }
      has_worked = take_step(crew, edit model, action)

      // Rule 1 goes by what the server really sent, so a slip in the model can't hide a breach.
      if has_worked and action is :add(who, _, _) | :change(who, _, _) {
        expect not has_seen.has(who)
      }

      if rng.below(40) == 0 {
        kill()
        start([])
      }

      for who in Person.all {
        shown = crew.view(who)
        expect shown == model.view(who)
        owners = (shown.fields + shown.voided).map(field => Text(field.words().list()[1]))
        if owners.any(owner => owner != who.name) { _ = has_seen.add(who) }
      }
    }
  })
}

// ## Races

// Whether this action would be refused because what its sender saw is no longer so.
fn Model.has_moved_on(self, action: Action, seen: Model) -> Bool {
  match action {
    :change(_, plot, loss) => not [seen.report_at(plot), wheat(loss)].has(@report_at(plot))
    :remove(_, plot) => @report_at(plot) != seen.report_at(plot)
    :make_final(who) => {
      @plots_of(who) != seen.plots_of(who)
        or @plots_of(who).any(plot => @report_at(plot) != seen.report_at(plot))
    }
    :clear(_, whose) => @plots_of(whose).size != seen.plots_of(whose).size
    :send(_, plot, _, _) | :withdraw(_, plot, _) =>
      @picks.get(plot)?.inspector != seen.picks.get(plot)?.inspector
    else => false
  }
}

// The admin sends the others.
fn Action.sender(self) -> Person? {
  match self {
    :add(who, _, _) | :change(who, _, _) | :remove(who, _) | :make_final(who) => who
    :pick(who, _, _) | :send(who, _, _, _) | :withdraw(who, _, _) | :record(who, _, _) => who
    :clear(who, _) | :edit_storm(who) | :void(who, _, _) => who
    :promote(_) | :demote(_) => none
  }
}

// Whether taking these one at a time, in some order, gives their results and then these views.
// A demotion may also refuse any write that its person has on the way
// (`stet doc members.set_role`).
fn Model.explains(self, results: [(Action, Bool)], seen: Model, views: [View]) -> Bool {
  if results.is_empty() { return Person.all.map(who => @view(who)) == views }
  for index, (action, has_worked) in results {
    if has_worked != (@allows(action) and not @has_moved_on(action, seen)) { continue }
    var next = copy self, rest = results[..index] + results[index + 1..]
    if has_worked { next.apply(action) }
    if action is :demote(who) and @supervisors.has(who) {
      rest.retain(((other, has_other_worked)) => has_other_worked or other.sender() != who)
    }

    if next.explains(rest, seen, views) { return true }
  }

  false
}

test "any three actions at once end as they would one at a time" (seed: sim.Seed) {
  set_time_limit(5m)
  play(() => {
    crew = Crew()
    var rng = random.new(seed), model = Model {}
    for action in opening(edit rng) { _ = take_step(crew, edit model, action) }
    for _ in 0..rng.below(16) {
      _ = take_step(crew, edit model, allowed_action(edit rng, model))
    }

    racers = List.filled_by(3, _ => allowed_action(edit rng, model))
    results =
      simulate(only: [], () => tasks.map_index(3, i => (racers[i], crew.attempt(racers[i], model))))
    views = Person.all.map(who => crew.view(who))
    expect model.explains(results, model, views)
  })
}
