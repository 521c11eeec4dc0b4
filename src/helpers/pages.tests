// Works the page, and reads it back.
import test_tabs { BrowserTab, css }
import server/scenarios { TestClient }
import ./accounts { email_of }

pub fn sign_in_by_form(tab: BrowserTab, name: Str, password: Str) {
  tab.type("Email", email_of(name))
  tab.type("Password", password)
  tab.click("Sign in")
}

// The target for one square of the map.
pub fn square(label: Str) -> Text { css("#square-{label}") }

pub fn panel_has(tab: BrowserTab, text: Str) -> Bool { tab.has_text(css("aside"), text) }

pub fn report_by_form(tab: BrowserTab, label: Str, loss: Str, crop: Str? = none) {
  tab.click(square(label))
  if crop is some(name) { tab.type(css("aside select"), name) }
  tab.type("Loss (%)", loss)
  tab.click("Save draft")
}

// Voids the estimate whose panel is open.
pub fn void_by_form(tab: BrowserTab, reason: Str) {
  tab.click("Void this estimate")
  tab.type("Reason", reason)
  tab.click("Void estimate")
}

// Presses Download, and gives the file's rows, with its heading first. No cell may have a comma.
pub fn downloaded_rows(tab: BrowserTab) -> List<List<Text>> {
  tab.click("Download")
  [file] = tab.downloads() else never
  file.text().replace(`"`, "").lines().map(line => line.split(',').list().map(it => Text(it)))
}

pub const download_heading: List<Text> = ["Field", "Crop", "Loss (%)", "Adjuster", "Note"]

// Gives each step's higher side, and then its points, slope and left over.
pub fn slopes_shown(person: TestClient, storm: Str) -> List<Text> {
  cells = person.open_tab("/storms/{storm}").texts(css(".step-table td"))
  cells.chunks(6).map(row => "{row[0]}: {row[3..].join(", ")}")
}

// Gives the marks on the screen, and then what it says of each one's fences.
pub fn marks(tab: BrowserTab) -> List<Text> { tab.texts(css(".mark")) + tab.texts(css(".checked")) }

pub fn marked(mark: Str, checked: Int, average: Str) -> List<Text> {
  [mark, "{checked} fences checked against the slope, with {average} points left over on average."]
}
