// The team that most scenes start with. Scenes begin on 1 March 2027.
//
// | Stretch | Editor | Entries | Lines | Reserved | Spare |
// | A–B     | Ann    | 300     | 3,000 | 1,200    | 1,800 |
// | C       | Bo     | 250     | 2,000 | 1,000    | 1,000 |
// | D–E     | Cy     | 80      | 1,000 | 320      | 680   |
import calls { Seen }
import test_tabs { css }
import time { YearMonth }
import server/scenarios { TestClient, checkpoint, move_clock }
import ../share/alphabet { Letters, Span }
import ../share/split { Split }
import ../share/terms { Count, Entries, Figures, Lines, StretchTerms, Title, VolumeTerms }
import ./account { signed_in }
import ./history
import ./people { id_of, invited }
import ./plans
import ./proposals
import ./reports { ShownReport }
import ./requests
import ./volumes { ShownStretch }

pub data Editor { client: TestClient, id: Text, stretch: Text }
pub data Team { chief: TestClient, volume: Text, ann: Editor, bo: Editor, cy: Editor }

pub fn month(text: Str) -> YearMonth { YearMonth.parse(text) else panic("not a month") }

pub fn volume_terms() -> VolumeTerms {
  first_month = month("2026-09")
  VolumeTerms { title: "Volume I", total: 6_000, minimum: 4, lines_per_page: 120, first_month }
}

pub fn stretch_terms(
  first: Letters,
  last: Letters,
  editor_id: Str,
  entries: Entries = 10,
  lines: Lines = 100,
) -> StretchTerms {
  StretchTerms { span: Span { first, last }, editor_id, entries, lines }
}

// The stretches are added out of order, so that a list that isn't sorted shows.
pub fn planning() -> Team {
  chief = signed_in("chief")
  volume = chief.send(Server.plans.add(volume_terms()))
  bo = add_editor(chief, volume, "Bo", stretch_terms("C", "C", "", 250, 2_000))
  ann = add_editor(chief, volume, "Ann", stretch_terms("A", "B", "", 300, 3_000))
  cy = add_editor(chief, volume, "Cy", stretch_terms("D", "E", "", 80, 1_000))
  Team { chief, volume, ann, bo, cy }
}

pub fn at_work() -> Team {
  team = planning()
  open_volume(team)
  team
}

// Ann is running long, Bo is running short and has a report waiting, and Cy hasn't begun.
pub fn under_way() -> Team {
  team = at_work()
  team.accept(team.ann.hand_in("2027-01", 60, 700))
  team.accept(team.ann.hand_in("2026-12", 40, 600))
  team.accept(team.bo.hand_in("2027-01", 50, 300))
  _ = team.bo.hand_in("2027-02", 20, 150)
  team
}

pub fn open_volume(team: Team) {
  team.chief.send(Server.plans.open(Seen.of(team.chief.send(Server.plans.get(team.volume)))))
}

fn add_editor(chief: TestClient, volume: Str, name: Str, terms: StretchTerms) -> Editor {
  (client, id) = invited(name)
  stretch = chief.send(Server.plans.add_stretch(volume, StretchTerms { ..terms, editor_id: id }))
  Editor { client, id, stretch }
}

pub fn Editor.hand_in(
  self,
  for_month: Str,
  entries: Count,
  lines: Count,
  note: Str = "",
) -> Seen<ShownReport> {
  @client.send(Server.reports.hand_in(@stretch, month(for_month), Figures { entries, lines }, note))
  @report(for_month)
}

// Hands in February with nothing in it, so that no report is due and the stretch can give.
pub fn Editor.catch_up(self) { _ = @hand_in("2027-02", 0, 0) }

pub fn Editor.report(self, for_month: Str) -> Seen<ShownReport> {
  listed = @client.send(Server.reports.list(@stretch))
  Seen.of(
    (listed.first_where(it => it.report.month == month(for_month)) else panic("not listed")).report
  )
}

pub fn Editor.correct(self, for_month: Str, entries: Count, lines: Count) -> Seen<ShownReport> {
  @client.send(Server.reports.correct(@report(for_month), Figures { entries, lines }, ""))
  @report(for_month)
}

pub fn Team.accept(self, report: Seen<ShownReport>) { @chief.send(Server.reports.accept(report)) }

pub fn Editor.ask(self, giver: Editor, lines: Lines, reason: Str = "") -> Text {
  @client.send(Server.requests.ask(@stretch, giver.stretch, lines, reason))
}

pub fn Editor.give(self, request: Str, lines: Lines) {
  @client.send(Server.requests.give(request, lines, ""))
}

pub fn Editor.hand_back(self, request: Str, lines: Lines) {
  @client.send(Server.requests.hand_back(request, lines))
}

// Ann's, Bo's and Cy's.
pub fn Team.allowances(self) -> List<Int> {
  @chief.send(Server.volumes.get(@volume)).stretches.map(it => it.room.allowance)
}

// ## A smaller team, for scenes in which the date matters

// Cy edits A and Bo edits B, each of which has 100 entries and 1,000 lines.
pub data Pair { chief: TestClient, volume: Text, cy: Editor, bo: Editor }

// This opens their volume at noon on 8 January 2027. With `is_chiefs`, A is the chief's and not
// Cy's.
pub fn pair(
  first_month: Str = "2027-01",
  title: Title = "Volume I",
  is_chiefs: Bool = false,
) -> Pair {
  set_clock("2027-01-08T12:00:00Z")
  chief = signed_in("chief")
  terms = VolumeTerms { ..volume_terms(), title, total: 2_000, first_month: month(first_month) }
  volume = chief.send(Server.plans.add(terms))
  (client, id) = invited("Cy")
  editor_id = if is_chiefs { id_of(chief, "chief") } else { copy id }
  stretch =
    chief.send(Server.plans.add_stretch(volume, stretch_terms("A", "A", editor_id, 100, 1_000)))
  bo = add_editor(chief, volume, "Bo", stretch_terms("B", "B", "", 100, 1_000))
  chief.send(Server.plans.open(Seen.of(chief.send(Server.plans.get(volume)))))
  Pair { chief, volume, cy: Editor { client, id, stretch }, bo }
}

pub fn set_clock(to: Str) {
  move_clock((time.parse(to) else panic("not a time")) - Moment.from_ms(checkpoint().at))
}

// The chief, as the editor of A.
pub fn Pair.chief_on_a(self) -> Editor {
  Editor { client: @chief, id: id_of(@chief, "chief"), stretch: @cy.stretch }
}

// A's and B's. Bo signs in afresh, since a session only lasts 30 days.
pub fn Pair.allowances(self) -> List<Int> {
  signed_in("bo").send(Server.volumes.get(@volume)).stretches.map(it => it.room.allowance)
}

// ## A team for passing stretches on

// Cy edits A–C, which has 200 entries and 2,000 lines, and Bo edits D, which has half as many.
// Dee has no stretch, so hers is "".
pub data Trio { chief: TestClient, volume: Text, cy: Editor, bo: Editor, dee: Editor }

// It's noon on 8 January 2027, and nothing has been handed in.
pub fn fresh_trio() -> Trio {
  set_clock("2027-01-08T12:00:00Z")
  chief = signed_in("chief")
  terms = VolumeTerms { ..volume_terms(), total: 3_000, first_month: month("2026-12") }
  volume = chief.send(Server.plans.add(terms))
  cy = add_editor(chief, volume, "Cy", stretch_terms("A", "C", "", 200, 2_000))
  bo = add_editor(chief, volume, "Bo", stretch_terms("D", "D", "", 100, 1_000))
  (client, id) = invited("Dee")
  chief.send(Server.plans.open(Seen.of(chief.send(Server.plans.get(volume)))))
  Trio { chief, volume, cy, bo, dee: Editor { client, id, stretch: "" } }
}

// December is accepted for Bo, and for Cy unless `is_cy_late`.
pub fn trio(is_cy_late: Bool = false) -> Trio {
  team = fresh_trio()
  team.accept(team.bo.hand_in("2026-12", 10, 100))
  if not is_cy_late {
    team.accept(team.cy.hand_in("2026-12", 50, 600, "A slow start."))
  }

  team
}

pub fn Trio.accept(self, report: Seen<ShownReport>) { @chief.send(Server.reports.accept(report)) }

pub fn Trio.send_back(self, report: Seen<ShownReport>) {
  @chief.send(Server.reports.send_back(report, "Recount."))
}

// The chief proposes that someone take over the stretch that began as Cy's.
pub fn Trio.propose(self, successor: Editor, split: Split? = none) -> Text {
  @chief.send(Server.proposals.propose(@cy.stretch, successor.id, split))
}

// Each part's letters are written as "A–B" or "C".
pub fn usual_split(
  kept: Str = "A–B",
  passed: Str = "C",
  entries: Entries = 60,
  lines: Lines = 560,
) -> Split {
  Split { kept: span(kept), passed: span(passed), entries, lines }
}

fn span(label: Str) -> Span {
  (first, last) = label.cut_text("–")
  Span { first, last: last else first }
}

pub fn Trio.stretch(self, label: Str) -> ShownStretch {
  stretches = @chief.send(Server.volumes.get(@volume)).stretches
  stretches.first_where(it => it.span.label() == label) else panic("not listed")
}

pub fn Editor.agree(self, proposal: Str) { @client.send(Server.proposals.agree(proposal)) }

pub fn Editor.on(self, stretch: Str) -> Editor { Editor { ..self, stretch } }

// Each stretch's letters, editor, entries and allowance.
pub fn Trio.stretches(self) -> List<Text> {
  @chief.send(Server.volumes.get(@volume)).stretches.map(it => {
    "{it.span.label()} {it.editor} {it.room.entries} {it.room.allowance}"
  })
}

pub fn Trio.history(self) -> List<Text> {
  @bo.client.send(Server.history.list(@volume)).map(it => it.text)
}

// The lines of a stretch's account, down to its allowance.
pub fn Trio.account(self, label: Str) -> List<Text> {
  tab = @dee.client.open_tab("/stretches/{@stretch(label).id}")
  lines = tab.texts(css(".ledger dt, .ledger dd")).chunks(2).map(it => it.join(" | "))
  lines[..lines.size - 4]
}
