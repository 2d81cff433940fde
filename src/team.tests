// The team that scenes start with: a chief, and the editors Ann, Bo, Cy and Dee. A scene chooses
// which volume they're working on.
import calls { Seen }
import test_tabs { BrowserTab, css }
import time { YearMonth }
import server/scenarios { TestClient, checkpoint, move_clock }
import ../share/alphabet { Letters, Span }
import ../share/split { Split }
import ../share/terms { Count, Entries, Figures, Lines, StretchTerms, Title, VolumeTerms }
import ./account { signed_in }
import ./history
import ./people { id_of, invited_by }
import ./plans
import ./proposals
import ./reports { ShownReport }
import ./requests
import ./stretches
import ./volumes { ShownStretch }

// `stretch` is "" for someone who has none.
pub data Editor { client: TestClient, id: Text, stretch: Text = "" }

pub data Team { chief: TestClient, volume: Text, ann: Editor, bo: Editor, cy: Editor, dee: Editor }

// ## The usual volume, on 1 March 2027
//
// | Stretch | Editor | Entries | Lines | Reserved | Spare |
// | A–B     | Ann    | 300     | 3,000 | 1,200    | 1,800 |
// | C       | Bo     | 250     | 2,000 | 1,000    | 1,000 |
// | D–E     | Cy     | 80      | 1,000 | 320      | 680   |

// The stretches are added out of order, so that a list that isn't sorted shows.
pub fn planning() -> Team {
  var team = with_empty_plan(volume_terms())
  team.bo = team.assign(team.bo, "C", 250, 2_000)
  team.ann = team.assign(team.ann, "A–B", 300, 3_000)
  team.cy = team.assign(team.cy, "D–E", 80, 1_000)
  team
}

pub fn at_work() -> Team { opened(planning()) }

// Ann is running long, Bo is running short and has a report waiting, and Cy hasn't begun.
pub fn under_way() -> Team {
  team = at_work()
  team.accept(team.ann.hand_in("2027-01", 60, 700))
  team.accept(team.ann.hand_in("2026-12", 40, 600))
  team.accept(team.bo.hand_in("2027-01", 50, 300))
  _ = team.bo.hand_in("2027-02", 20, 150)
  team
}

// ## A volume in equal halves, at noon on 8 January 2027
//
// | Stretch | Editor | Entries | Lines | Reserved | Spare |
// | A       | Cy     | 100     | 1,000 | 400      | 600   |
// | B       | Bo     | 100     | 1,000 | 400      | 600   |

// With `is_chiefs`, the chief edits A in Cy's place.
pub fn halves(
  first_month: Str = "2027-01",
  title: Title = "Volume I",
  is_chiefs: Bool = false,
) -> Team {
  set_clock(noon)
  terms = VolumeTerms { ..volume_terms(), title, total: 2_000, first_month: month(first_month) }
  var team = with_empty_plan(terms)
  editor = if is_chiefs { team.chief_as_editor() } else { copy team.cy }
  team.cy.stretch = team.assign(editor, "A", 100, 1_000).stretch
  team.bo = team.assign(team.bo, "B", 100, 1_000)
  opened(team)
}

// ## A volume that began in December, at noon on 8 January 2027
//
// | Stretch | Editor | Entries | Lines | Reserved | Spare |
// | A–C     | Cy     | 200     | 2,000 | 800      | 1,200 |
// | D       | Bo     | 100     | 1,000 | 400      | 600   |

pub fn december_plan() -> Team {
  set_clock(noon)
  terms = VolumeTerms { ..volume_terms(), total: 3_000, first_month: month("2026-12") }
  var team = with_empty_plan(terms)
  team.cy = team.assign(team.cy, "A–C", 200, 2_000)
  team.bo = team.assign(team.bo, "D", 100, 1_000)
  team
}

pub fn december_due() -> Team { opened(december_plan()) }

// December is accepted for Bo, and for Cy unless `is_cy_late`.
pub fn december_accepted(is_cy_late: Bool = false) -> Team {
  team = december_due()
  team.accept(team.bo.hand_in("2026-12", 10, 100))
  if not is_cy_late {
    team.accept(team.cy.hand_in("2026-12", 50, 600, "A slow start."))
  }

  team
}

// ## Setting up

const noon = "2027-01-08T12:00:00Z"

pub fn set_clock(to: Str) {
  move_clock((time.parse(to) else panic("not a time")) - Moment.from_ms(checkpoint().at))
}

pub fn with_empty_plan(terms: VolumeTerms) -> Team {
  chief = signed_in("chief")
  volume = chief.send(Server.plans.add(terms))

  // This makes few calls, since a shorter scene is simulated in more orders.
  clients = ["Bo", "Ann", "Cy", "Dee"].map(name => (Text(name), invited_by(chief, name)))
  ids = Map.of(chief.send(Server.people.list()), it => (copy it.name, copy it.id))
  [bo, ann, cy, dee] = clients.map(((name, client)) => {
    Editor { client, id: ids.get(name) else panic("not listed") }
  }) else panic("there are four editors")

  Team { chief, volume, ann, bo, cy, dee }
}

// Adds a stretch to the plan, and returns its editor.
pub fn Team.assign(self, editor: Editor, letters: Str, entries: Entries, lines: Lines) -> Editor {
  terms = StretchTerms { span: span(letters), editor_id: editor.id, entries, lines }
  editor.on(@chief.send(Server.plans.add_stretch(@volume, terms)))
}

pub fn open_volume(chief: TestClient, volume: Str) {
  chief.send(Server.plans.open(Seen.of(chief.send(Server.plans.get(volume)))))
}

fn opened(take team: Team) -> Team {
  open_volume(team.chief, team.volume)
  team
}

// The same person, acting for another stretch.
pub fn Editor.on(self, stretch: Str) -> Editor { Editor { ..self, stretch } }

pub fn Team.chief_as_editor(self) -> Editor {
  Editor { client: @chief, id: id_of(@chief, "chief") }
}

// ## Values

pub fn month(text: Str) -> YearMonth { YearMonth.parse(text) else panic("not a month") }

// Letters are written as "A–B" or "C".
fn span(letters: Str) -> Span {
  (first, last) = letters.cut_text("–")
  Span { first, last: last else first }
}

pub fn volume_terms() -> VolumeTerms {
  first_month = month("2026-09")
  VolumeTerms { title: "Volume I", total: 6_000, minimum: 4, lines_per_page: 120, first_month }
}

pub fn stretch_terms(
  first: Letters,
  last: Letters,
  editor_id: Str,
  entries: Entries = 10,
  lines: Lines = 100,
) -> StretchTerms {
  StretchTerms { span: Span { first, last }, editor_id, entries, lines }
}

pub fn usual_split(
  kept: Str = "A–B",
  passed: Str = "C",
  entries: Entries = 60,
  lines: Lines = 560,
) -> Split {
  Split { kept: span(kept), passed: span(passed), entries, lines }
}

// ## What an editor does

pub fn Editor.hand_in(
  self,
  for_month: Str,
  entries: Count,
  lines: Count,
  note: Str = "",
) -> Seen<ShownReport> {
  @client.send(Server.reports.hand_in(@stretch, month(for_month), Figures { entries, lines }, note))
  @report(for_month)
}

// Hands in February with nothing in it, so that in March no report is due and the stretch can give.
pub fn Editor.catch_up(self) { _ = @hand_in("2027-02", 0, 0) }

pub fn Editor.report(self, for_month: Str) -> Seen<ShownReport> {
  listed = @client.send(Server.reports.list(@stretch))
  Seen.of(
    (listed.first_where(it => it.report.month == month(for_month)) else panic("not listed")).report
  )
}

pub fn Editor.correct(
  self,
  for_month: Str,
  entries: Count,
  lines: Count,
  note: Str = "",
) -> Seen<ShownReport> {
  @client.send(Server.reports.correct(@report(for_month), Figures { entries, lines }, note))
  @report(for_month)
}

pub fn Editor.withdraw(self, report: Seen<ShownReport>) {
  @client.send(Server.reports.withdraw(report))
}

pub fn Editor.ask(self, giver: Editor, lines: Lines, reason: Str = "") -> Text {
  @client.send(Server.requests.ask(@stretch, giver.stretch, lines, reason))
}

pub fn Editor.give(self, request: Str, lines: Lines) {
  @client.send(Server.requests.give(request, lines, ""))
}

pub fn Editor.hand_back(self, request: Str, lines: Lines) {
  @client.send(Server.requests.hand_back(request, lines))
}

pub fn Editor.agree(self, proposal: Str) { @client.send(Server.proposals.agree(proposal)) }

// ## What the chief does

pub fn Team.accept(self, report: Seen<ShownReport>) { @chief.send(Server.reports.accept(report)) }

pub fn Team.send_back(self, report: Seen<ShownReport>, reason: Str = "Recount.") {
  @chief.send(Server.reports.send_back(report, reason))
}

// Disables an editor, and hands their stretch to someone else.
pub fn Team.take_from(self, editor: Editor, successor_id: Str) {
  @chief.send(Server.people.set_disabled(editor.id, true))
  @chief.send(Server.stretches.hand_over(editor.stretch, successor_id))
}

// Proposes that someone take over the stretch that began as Cy's.
pub fn Team.propose(self, successor: Editor, split: Split? = none) -> Text {
  @chief.send(Server.proposals.propose(@cy.stretch, successor.id, split))
}

// ## What everyone sees

fn Team.shown_stretches(self) -> List<ShownStretch> {
  @chief.send(Server.volumes.get(@volume)).stretches
}

pub fn Team.stretch(self, letters: Str) -> ShownStretch {
  @shown_stretches().first_where(it => it.span.label() == letters) else panic("not listed")
}

// Each stretch's letters, editor, entries and allowance.
pub fn Team.stretches(self) -> List<Text> {
  @shown_stretches().map(it => {
    "{it.span.label()} {it.editor} {it.room.entries} {it.room.allowance}"
  })
}

// In the order of the stretches' letters.
pub fn Team.allowances(self) -> List<Int> { @shown_stretches().map(it => it.room.allowance) }

pub fn Team.history(self) -> List<Text> {
  @bo.client.send(Server.history.list(@volume)).map(it => it.text)
}

// Each person has a browser of their own, and another for each other `device`.
pub fn Editor.requests_tab(self, device: Str = "") -> BrowserTab {
  @client.open_tab("/stretches/{@stretch}?show=requests", browser: "{@id}{device}")
}

// The lines of the account that's on the screen, as in "Allowance | 1,800".
pub fn read_account(tab: BrowserTab) -> List<Text> {
  tab.texts(css(".ledger dt, .ledger dd")).chunks(2).map(it => it.join(" | "))
}

// The lines of a stretch's account, down to its allowance.
pub fn Team.account(self, letters: Str) -> List<Text> {
  lines = read_account(@dee.client.open_tab("/stretches/{@stretch(letters).id}"))
  lines[..lines.size - 4]
}
