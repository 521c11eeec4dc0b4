// What becomes of an entry in a field's form that hasn't been saved.
import test_tabs { BrowserTab, css }
import server/scenarios { TestClient }
import ./main { play }
import ./maps { report_by_form, square }
import ./people { invited }
import ./reports { report_fields }
import ./storms { open_storm }

with scenarios, test_tabs

data Scene { storm: Text, ann: TestClient, tab: BrowserTab }

// Ann has these drafts in Rosetown, and has its map open.
fn Scene.new(drafts: Str? = none) -> Scene {
  (storm, (ann, _)) = (open_storm(), invited("Ann"))
  if drafts is some(fields) { report_fields(ann, storm, fields) }
  Scene { storm, tab: ann.open_tab("/storms/{storm}"), ann }
}

// Her estimates, as in "A1 wheat 40 Lodged".
fn Scene.saved(self) -> List<Text> {
  @ann.send(Server.maps.of_storm(@storm)).fields.map(it => {
    Text("{it.square} {it.report.crop.name} {it.report.loss} {it.report.note}".trim())
  })
}

const crop_field = "aside select"
const note_field = "aside textarea"

// What the open form has, as in "wheat 40 Lodged".
fn in_form(tab: BrowserTab) -> Text {
  "{tab.value(css(crop_field))} {tab.value("Loss (%)")} {tab.value(css(note_field))}".trim()
}

// ## Putting an entry back

test "a half-entered field keeps the crop that its form started with" {
  play(() => {
    scene = Scene()
    var tab = scene.tab
    report_by_form(tab, "A1", "60", crop: "canola")
    tab.click(square("B1"))
    tab.type("Loss (%)", "65")
    tab.type(css(note_field), "Lodged")
    if each(true, false) {
      tab.reload()
    } else {
      tab.close()
      tab = scene.ann.open_tab("/storms/{scene.storm}?square=B1")
    }

    expect in_form(tab) == "canola 65 Lodged"
    tab.click("Save draft")
    expect scene.saved() == ["A1 canola 60", "B1 canola 65 Lodged"]
  })
}
