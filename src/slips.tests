import random
import sim
import server/scenarios { TestClient }
import ../share/crops { Crop }
import ./account { signed_in }
import ./main { play }
import ./maps
import ./people { invited }
import ./reports { Report, making_final, report_as_final, report_fields }
import ./storms { open_storm }

with scenarios

// Writes each slip that this person is sent as in "A1 below B1 70, A2 65".
pub fn slips_sent(person: TestClient, storm: Str) -> List<Text> {
  person.send(Server.maps.of_storm(storm)).slips.map(slip => {
    neighbors = slip.neighbors.map(it => "{it.square} {it.loss}")
    "{slip.square} {slip.way.name} {neighbors.join(", ")}"
  })
}

test "another's field is never a neighbor, whether it's a draft or final" {
  play(() => {
    (storm, (ann, _), (bo, _)) = (open_storm(), invited("Ann"), invited("Bo"))
    report_fields(bo, storm, "B1 wheat 70, C3 wheat 7")
    if each(false, true) { bo.send(making_final(bo, storm)) }

    // A1 is far from Bo's field alone, and B3 agrees with Bo's alone.
    report_fields(ann, storm, "A1 wheat 7, B3 wheat 7, B4 wheat 70")
    expect slips_sent(ann, storm) == ["B3 below B4 70", "B4 above B3 7"]
    expect slips_sent(bo, storm).is_empty() and slips_sent(signed_in("admin"), storm).is_empty()
  })
}

test "an adjuster who is promoted with drafts is warned until those are final" {
  play(() => {
    (storm, (ann, ann_id)) = (open_storm(), invited("Ann"))
    report_fields(ann, storm, "A1 wheat 0, A2 wheat 100")
    signed_in("admin").send(Server.people.set_role(ann_id, :supervisor))
    expect slips_sent(ann, storm) == ["A1 below A2 100", "A2 above A1 0"]
    ann.send(making_final(ann, storm))
    expect slips_sent(ann, storm).is_empty()
  })
}

test "a slip that's made final counts in its step and its slope as it was saved" {
  play(() => {
    (storm, (ann, _), (bo, _)) = (open_storm(), invited("Ann"), invited("Bo"))
    report_as_final(ann, storm, "A1 wheat 70, B1 wheat 7")
    report_as_final(bo, storm, "C1 wheat 72")
    [step] = ann.send(Server.maps.of_storm(storm)).steps else never
    expect step.points == 65 and step.slope == -63 and step.left_over == 128
  })
}

// ## A plain model of rules 30 and 31

data Plot { square: Square, owner: Size, crop: Crop, loss: Loss }

// `plots` are in order.
fn modeled_slips(plots: [Plot], owner: Size) -> List<Text> {
  own = plots.filter(plot => plot.owner == owner)
  own.filter_map(plot => {
    around = own.filter(other => {
      (south, east) = (other.square.row - plot.square.row, other.square.column - plot.square.column)
      south * south + east * east == 1 and other.crop == plot.crop
    })

    losses = around.map(it => it.loss)
    is_above = plot.loss >= (try losses.max()) + 40
    is_below = plot.loss + 40 <= (try losses.min())
    if not is_above and not is_below { return none }
    listed = around.map(it => "{it.square} {it.loss}").join(", ")
    "{plot.square} {if is_above { "above" } else { "below" }} {listed}"
  })
}

// Many of these are 39, 40 or 41 apart.
const likely_losses: List<Loss> = [0, 1, 39, 40, 41, 60, 61, 80, 100]

test "slips agree with the model, on random maps with two adjusters" (seed: sim.Seed) {
  set_time_limit(5m)
  play(() => {
    (storm, crew) = (open_storm(), [invited("Ann").0, invited("Bo").0])
    var rng = random.new(seed), plots = List<Plot>()
    for row in 1..=4 {
      for column in 1..=6 {
        if rng.chance(0.15) { continue }
        plots.push(Plot {
          square: Square { row, column },
          owner: if rng.chance(0.75) { 0 } else { 1 },
          crop: if rng.chance(0.8) { :wheat } else { :oats },
          loss: rng.choice(likely_losses) else never,
        })
      }
    }

    var entered = copy plots
    rng.shuffle(edit entered)
    for Plot { square, owner, crop, loss } in entered {
      crew[owner].send(Server.reports.add(storm, square, Report { crop, loss }))
    }

    for owner, adjuster in crew {
      expect slips_sent(adjuster, storm) == modeled_slips(plots, owner)
    }
  })
}
