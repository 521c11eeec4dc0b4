// Compares slopes, marks and who is off with a plain model of rules 9 to 16. It needs larger maps
// than model.tests has, so it makes them whole, and doesn't go an action at a time.
import random
import sim
import server/scenarios { TestClient }
import ../share/crops { Crop, Loss }
import ../share/grid { Square }
import ../share/points { Points }
import ./helpers/accounts { invited, signed_in }
import ./helpers/requests { making_final, open_storm, send_to, void_call }
import ./main { play }
import ./maps
import ./pairs { PairSummary }
import ./readings { Reading }
import ./reports { Report }
import ./second_looks

with scenarios

// Di never makes hers final.
type Person = ann | bo | cy | di

data Check { by: Person, crop: Crop, loss: Loss }

data Plot {
  row: Int,
  column: Int,
  owner: Person,
  crop: Crop,
  loss: Loss,
  check: Check?,
  is_voided: Bool,
}

fn Plot.square(self) -> Square { Square { row: @row, column: @column } }

// ## The model
// Halves are exact as floats.

// Gives each fence twice, crossed each way from P to Q.
data Crossing { p: Plot, q: Plot, slope: F64? }

fn Crossing.step(self) -> Int { @q.loss - @p.loss }
fn Crossing.left_over(self) -> F64? { F64(@step()) - try @slope }

fn on_map(plots: [Plot]) -> List<Plot> { plots.filter(it => it.owner != :di and not it.is_voided) }

fn crossings(plots: [Plot]) -> List<Crossing> {
  var found = List<Crossing>()
  for p in plots {
    for q in plots {
      (down, right) = (q.row - p.row, q.column - p.column)
      if down.abs() + right.abs() != 1 or p.crop != q.crop or p.owner == q.owner { continue }
      var rises = List<F64>()
      for it in plots {
        place = (it.row, it.column, it.owner, it.crop)
        if place == (p.row - down, p.column - right, p.owner, p.crop) {
          rises.push(F64(p.loss - it.loss))
        }

        if place == (q.row + down, q.column + right, q.owner, q.crop) {
          rises.push(F64(it.loss - q.loss))
        }
      }

      found.push(Crossing { p, q, slope: if rises.is_empty() { none } else { mean(rises) } })
    }
  }

  found
}

fn mean(figures: [F64]) -> F64 { figures.sum() / F64(figures.size) }

fn are_mostly_above(figures: [F64]) -> Bool {
  figures.size >= 3 and figures.count(it => it <= 0.0) <= figures.size / 5
}

fn is_firm(figures: [F64]) -> Bool { are_mostly_above(figures) and mean(figures) >= 5.0 }

fn amounts_over(plots: [Plot], whose: Person, other: Person) -> List<F64> {
  plots.filter_map(plot => {
    check = try plot.check
    if plot.owner != whose or check.by == other or check.crop != plot.crop { return none }
    F64(plot.loss - check.loss)
  })
}

// In tenths, to compare with a figure that the server sent.
fn tenths(figure: F64?) -> Int? { figure.map(it => (it * 10.0).round().to_int() else never) }

data Figures { count: Int, average: Int?, is_off: Bool }
data Pattern { mark: Int, names: Text, left_overs: List<Int>, higher: Figures, lower: Figures }

fn figures_of(amounts: [F64], is_off: Bool) -> Figures {
  in_tenths = amounts.map(it => it * 10.0)
  average = if amounts.is_empty() { none } else { mean(in_tenths).round().to_int() }
  Figures { count: amounts.size, average, is_off }
}

fn patterns_in(storms: [List<Plot>]) -> List<Pattern> {
  (all, plots) = (storms.flat_map(it => crossings(on_map(it))), storms.flat_map(on_map))
  var found = List<Pattern>()
  for high in Person.all {
    for low in Person.all {
      shared = all.filter(it => it.p.owner == low and it.q.owner == high)
      steps = shared.map(it => F64(it.step()))
      if not are_mostly_above(steps) or mean(steps) <= 0.0 { continue }
      left_overs = shared.filter_map(it => it.left_over())
      (over, under) = (amounts_over(plots, high, low), amounts_over(plots, low, high))
      found.push(Pattern {
        mark: if left_overs.size < 3 { 1 } else if is_firm(left_overs) { 0 } else { 2 },
        names: "{high.name} over {low.name}",
        left_overs: left_overs.filter_map(it => tenths(it)).sorted(),
        higher: figures_of(over, is_firm(over)),
        lower: figures_of(under, is_firm(under.map(it => -it))),
      })
    }
  }

  found.sorted_by(it => copy it.names)
}

// ## The real server

// Three strips that run either way over a fade, each read a little high or low, with some flaws.
fn any_map(edit rng: random.Rng, biases: [Int]) -> List<Plot> {
  (is_turned, fade) = (rng.chance(0.5), rng.below(13) - 6)
  var plots = List<Plot>()
  for row in 1..=4 {
    for column in 1..=6 {
      along = if is_turned { row } else { column }
      owner = Person.all[if rng.chance(0.12) { rng.below(4) } else { (along - 1) / 2 }]
      truth = 50 + (along - 3) * fade + rng.below(4)
      by = rng.choice(Person.all.filter(it => it != owner)) else never
      check = Check { by, crop: any_crop(edit rng), loss: truth + rng.below(4) }
      plots.push(Plot {
        row,
        column,
        owner,
        crop: any_crop(edit rng),
        loss: truth + biases[Int(owner)],
        check: if owner != :di and rng.chance(0.6) { check } else { none },
        is_voided: owner != :di and rng.chance(0.06),
      })
    }
  }

  plots
}

fn any_crop(edit rng: random.Rng) -> Crop {
  if rng.chance(0.06) { :oats } else { :wheat }
}

fn enter(admin: TestClient, crew: [(TestClient, Text)], storm: Str, plots: [Plot]) {
  for it in plots {
    crew[Int(it.owner)].0.send(Server.reports.add(storm, it.square(), Report {
      crop: it.crop,
      loss: it.loss,
    }))
  }

  for person in Person.all.filter(who => who != :di and plots.any(it => it.owner == who)) {
    adjuster = crew[Int(person)].0
    adjuster.send(making_final(adjuster, storm))
  }

  for it in plots {
    if it.check is some(Check { by, crop, loss }) {
      send_to(admin, crew[Int(by)].1, storm, "{it.square()}")
      crew[Int(by)].0.send(Server.second_looks.record(storm, it.square(), Report { crop, loss }))
    }

    if it.is_voided {
      admin.send(void_call(storm, "{it.square()}", crew[Int(it.owner)].1))
    }
  }
}

fn units(figure: Points?) -> Int? { figure.map(it => it.units) }

fn figures_sent(reading: Reading) -> Figures {
  Figures {
    count: reading.look_count,
    average: units(reading.average_over),
    is_off: reading.is_off,
  }
}

fn patterns_sent(sent: [PairSummary]) -> List<Pattern> {
  expect sent.all(
    it => (it.mark is none) == (it.verdict is not :pattern)
      and (it.mark is none) == (it.readings is none)
  )
  found = sent.filter_map(pair => Pattern {
    mark: Int(try pair.mark),
    names: "{pair.higher.name} over {pair.lower.name}",
    left_overs: pair.left_overs.filter_map(units).sorted(),
    higher: figures_sent(try pair.readings?.higher),
    lower: figures_sent(try pair.readings?.lower),
  })

  expect found.is_sorted_by(it => it.mark)
  found.sorted_by(it => copy it.names)
}

test "slopes, marks and who is off agree with the model, in each storm and over both" (
  seed: sim.Seed,
) {
  set_time_limit(5m)
  play(() => {
    (admin, crew) = (signed_in("admin"), Person.all.map(person => invited(person.name)))
    var rng = random.new(seed), storms = List<List<Plot>>()
    biases = List.filled_by(4, _ => rng.below(25) - 12)
    for name in ["Rosetown", "Biggar"] {
      (storm, plots) = (open_storm(name), any_map(edit rng, biases))
      enter(admin, crew, storm, plots)
      (map, expected) = (admin.send(Server.maps.of_storm(storm)), crossings(on_map(plots)))
      expect map.steps.size * 2 == expected.size
      for step in map.steps {
        crossing = expected.first_where(
          it => it.p.square() == step.low.square and it.q.square() == step.high.square
        ) else never
        expect step.points == crossing.step()
        expect units(step.slope) == tenths(crossing.slope)
        expect units(step.left_over) == tenths(crossing.left_over())
      }

      expect patterns_sent(map.review?.pairs else never) == patterns_in([plots])
      storms.push(plots)
    }

    expect patterns_sent(admin.send(Server.pairs.across_storms(none)).pairs) == patterns_in(storms)
  })
}
