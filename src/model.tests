// Plays long runs of reports, requests, handings back, revisions and proposals on the server and on
// a plain model of NOTES.md. The model keeps no totals and calls none of the app's arithmetic. Its
// numbers are small, so that a run often lands exactly on a limit.
import calls { Seen }
import random
import test_tabs { BrowserTab, css }
import server/scenarios { kill, start }
import ../share/alphabet { Span }
import ../share/split { Split }
import ../share/terms { VolumeTerms }
import ../share/wording
import ./history
import ./main { play }
import ./proposals
import ./requests
import ./rows { ReportStatus }
import ./stretches
import ./team { Editor, Team, open_volume, read_account, volume_terms, with_empty_plan }
import ./volumes { ShownStretch }

const minimum = 2

// February is drawn more often, since there are no gifts without it.
const months: List<Text> = ["2026-10", "2026-11", "2026-12", "2027-01", "2027-02", "2027-02"]

// A scene is in March 2027, so that's the only month that a part can report.
const this_month = "2027-03"

type Kind =
  | hand_in
  | correct
  | withdraw
  | accept
  | send_back
  | ask
  | give
  | decline
  | revise
  | propose_whole
  | propose_part
  | agree
  | turn_down
  | hand_back

// `who` is the stretch that it's about, and `other` is the one at the other end of a request. Each
// kind uses the figures that it needs.
data Step {
  kind: Kind,
  who: Int,
  other: Int,
  successor: Int,
  month: Text,
  entries: Int,
  lines: Int,
}

data PlainReport {
  entries: Int,
  lines: Int,
  status: ReportStatus = :waiting,
  returned_with: List<Int> = [],  // its lines at each return since it was last accepted
}

fn PlainReport.used(self) -> Int { max(@lines, @returned_with.max() else 0) }

data PlainGift { giver: Int, lines: Int, handed_back: Int = 0 }

data PlainStretch {
  editor: Int,
  letters: Text,  // Its words begin with one of these.
  is_part: Bool = false,
  proposal: Step? = none,
  entries: Int = 4,
  allowance: Int = 18,
  reports: Map<Text, PlainReport> = Map(),
  wanted: Map<Int, Int> = Map(),  // what each other stretch is asking it for
  askers: List<Int> = [],
  gifts: List<PlainGift> = [],  // those that it has received
  reversals: List<Text> = [],   // the figures of each accepted report that was returned
}

fn PlainStretch.accepted(self) -> List<PlainReport> {
  @reports.values().filter(it => it.status is :accepted)
}

fn PlainStretch.free_lines(self) -> Int {
  used = @reports.values().sum(it => it.used())
  @allowance - used - (@entries - @accepted().sum(it => it.entries)) * minimum
}

fn PlainStretch.makes_sense(self) -> Bool {
  @reports.values().sum(it => it.entries) <= @entries
    and @reports.all((_, it) => it.lines >= it.entries)
}

fn PlainStretch.owes_last_month(self) -> Bool {
  not @is_part
    and not @reports.has("2027-02")
    and @reports.values().sum(it => it.entries) < @entries
}

// What it keeps and what goes, if it's split as the step proposes.
fn PlainStretch.parts(self, step: Step) -> (PlainStretch, PlainStretch) {
  Step { successor, entries, lines, .. } = step
  (kept, passed) = (@letters[..@letters.size / 2], @letters[@letters.size / 2..])
  (
    PlainStretch {
      ..self,
      letters: kept,
      entries: @entries - entries,
      allowance: @allowance - lines,
    },
    PlainStretch { editor: successor, letters: passed, is_part: true, entries, allowance: lines },
  )
}

fn PlainStretch.can_split(self, step: Step) -> Bool {
  (kept, passed) = @parts(step)
  [kept, passed].all(it => it.entries >= 1 and it.makes_sense() and it.free_lines() >= 0)
}

// The position of the latest gift that it has had from this stretch.
fn PlainStretch.last_gift(self, giver: Int) -> Int? {
  @gifts.find_last_where(it => it.giver == giver)
}

fn PlainStretch.span(self) -> Span {
  Span { first: @letters[..1], last: @letters[@letters.size - 1..] }
}

// Whether there's a report, a request, a gift or a proposal for the step to name, or letters to
// split.
fn can_be_sent(model: [PlainStretch], step: Step) -> Bool {
  match step.kind {
    :hand_in | :ask | :revise | :propose_whole => true
    :propose_part => model[step.who].letters.size > 1
    :agree | :turn_down => model[step.who].proposal is not none
    :give | :decline => model[step.who].wanted.has(step.other)
    :hand_back => model[step.who].last_gift(step.other) is not none
    :correct | :withdraw | :accept | :send_back => model[step.who].reports.has(step.month)
  }
}

// Takes the step whether or not it's allowed, and returns whether it was.
fn take_in_model(edit model: List<PlainStretch>, step: Step) -> Bool {
  Step { kind, who, month, entries, lines, .. } = step
  var own = copy model[who], other = copy model[step.other]
  was = copy (own.reports.get(month) else PlainReport { entries, lines })
  is_allowed = match kind {
    :hand_in => not own.reports.has(month) and (month == this_month or not own.is_part)
    :correct => was.status is not :accepted
    :withdraw => was.status is not :accepted and was.returned_with.all(it => it == 0)
    :accept => was.status is :waiting
    :send_back => was.status is not :returned
    :ask => not other.wanted.has(who)
      and lines <= other.free_lines()
      and other.askers.count(it => it == who) < 20
    :give => own.wanted.get(step.other) is some(wanted)
      and lines <= min(wanted, own.free_lines())
      and not own.owes_last_month()
    :hand_back => own.last_gift(step.other) is some(position)
      and own.gifts[position].handed_back == 0
      and lines <= min(own.gifts[position].lines, own.free_lines())
      and not own.owes_last_month()
    :decline | :turn_down => true
    :propose_whole => own.proposal is none and step.successor != own.editor
    :propose_part => own.proposal is none and own.can_split(step)
    :agree => own.proposal is some(terms)
      and (terms.kind is :propose_whole or (own.can_split(terms) and not own.owes_last_month()))
    :revise => entries <= own.entries or (entries - own.entries) * minimum <= own.free_lines()
  }

  match kind {
    :hand_in | :correct => own.reports[month] = PlainReport {
      ..was,
      entries,
      lines,
      status: :waiting,
    }
    :withdraw => _ = own.reports.swap_remove(month)
    :accept => own.reports[month] = PlainReport { ..was, status: :accepted, returned_with: [] }
    :send_back => {
      own.reports[month] = PlainReport {
        ..was,
        status: :returned,
        returned_with: was.returned_with + [was.lines],
      }

      if was.status is :accepted {
        own.reversals.push("{wording.entries(was.entries)} in {wording.lines(was.lines)}.")
      }
    }
    :ask => {
      other.wanted[who] = lines
      other.askers.push(who)
    }
    :give => {
      own.allowance -= lines
      other.allowance += lines
      other.gifts.push(PlainGift { giver: who, lines })
      _ = own.wanted.swap_remove(step.other)
    }
    :hand_back => {
      own.allowance -= lines
      other.allowance += lines
      own.gifts[own.last_gift(step.other) else panic("there's no gift")].handed_back = lines
    }
    :decline => _ = own.wanted.swap_remove(step.other)
    :revise => own.entries = entries
    :propose_whole | :propose_part => own.proposal = step
    :turn_down => own.proposal = none
    :agree => {
      terms = own.proposal.take() else panic("there's no proposal")
      if terms.kind is :propose_whole {
        own.editor = terms.successor
      } else {
        (kept, passed) = own.parts(terms)
        own = kept
        model.push(passed)
      }
    }
  }

  model[who] = own
  model[step.other] = other
  is_allowed and own.makes_sense()
}

// The model numbers the editors as `names` does.
fn Team.editor(self, number: Int) -> Editor {
  if number == 0 { @ann } else { @bo }
}

// The server's stretch for one of the model's, with its editor.
fn on_server(team: Team, plain: PlainStretch) -> Editor {
  editor = team.editor(plain.editor)
  stretches = editor.client.send(Server.volumes.list())[0].stretches
  editor.on((stretches.first_where(it => it.span == plain.span()) else panic("not listed")).id)
}

fn take_on_server(team: Team, model: [PlainStretch], step: Step) {
  chief = team.chief
  Step { kind, who, month, entries, lines, .. } = step
  (own, successor) = (on_server(team, model[who]), team.editor(step.successor))
  match kind {
    :hand_in => _ = own.hand_in(month, entries, lines)
    :correct => _ = own.correct(month, entries, lines)
    :withdraw => own.withdraw(own.report(month))
    :accept => team.accept(own.report(month))
    :send_back => team.send_back(own.report(month))
    :ask => _ = own.ask(on_server(team, model[step.other]), lines)
    :give => own.give(request_to(own, model[step.other]), lines)
    :decline => own.client.send(Server.requests.decline(request_to(own, model[step.other]), ""))
    :hand_back => own.hand_back(last_gift_to(own, model[step.other]), lines)
    :revise => {
      seen = Seen.of(chief.send(Server.stretches.get(own.stretch)).stretch.room.entries)
      chief.send(Server.stretches.revise_entries(own.stretch, seen, entries))
    }
    :propose_whole => _ = chief.send(Server.proposals.propose(own.stretch, successor.id, none))
    :propose_part => {
      (kept, passed) = model[who].parts(step)
      split = Split { kept: kept.span(), passed: passed.span(), entries, lines }
      _ = chief.send(Server.proposals.propose(own.stretch, successor.id, split))
    }
    :agree => own.agree(proposal_to(own))
    :turn_down => own.client.send(Server.proposals.decline(proposal_to(own)))
  }
}

fn proposal_to(editor: Editor) -> Text {
  editor.client.send(Server.proposals.open_for(editor.stretch))?.id else panic("none is open")
}

fn request_to(editor: Editor, asker: PlainStretch) -> Text {
  listed = editor.client.send(Server.requests.list(editor.stretch))
  copy (listed.first_where(it => it.asker.span == asker.span() and it.answer is none)
    else panic("none is open")).id
}

fn last_gift_to(editor: Editor, giver: PlainStretch) -> Text {
  listed = editor.client.send(Server.requests.list(editor.stretch))
  copy (listed.first_where(
    it => it.giver.span == giver.span() and it.answer?.verdict is some(:given(_))
  ) else panic("there's no gift")).id
}

const names: List<Text> = ["Ann", "Bo"]

fn new_model() -> List<PlainStretch> {
  [PlainStretch { editor: 0, letters: "abcd" }, PlainStretch { editor: 1, letters: "efgh" }]
}

// Ann and Bo have the stretches of a new model.
fn small_volume() -> Team {
  team = with_empty_plan(VolumeTerms { ..volume_terms(), total: 36, minimum })
  _ = (team.assign(team.ann, "a–d", 4, 18), team.assign(team.bo, "e–h", 4, 18))
  open_volume(team.chief, team.volume)
  team
}

fn random_step(edit rng: random.Rng, kinds: [Kind], drawn_months: [Text], stretches: Int) -> Step {
  (kind, who) = (kinds[rng.below(kinds.size)], rng.below(stretches))
  Step {
    kind,
    who,
    other: (who + 1 + rng.below(stretches - 1)) % stretches,
    successor: rng.below(names.size),
    month: drawn_months[rng.below(drawn_months.size)],
    entries: match kind {
      :revise => 1 + rng.below(8)
      :propose_part => 1 + rng.below(3)
      else => rng.below(3)
    },
    lines: match kind {
      :ask | :give => 1 + rng.below(6)
      :hand_back => 1 + rng.below(4)
      :propose_part => 1 + rng.below(10)
      else => rng.below(6)
    },
  }
}

// Returns the model as it ends up.
fn compare(seed: u8, kinds: [Kind], drawn_months: [Text], steps: Int) -> List<PlainStretch> {
  var model = new_model()
  team = small_volume()
  chief = team.chief
  var rng = random.new(seed), taken = Set<Kind>()
  for i in 0..steps {
    if i % 150 == 149 {
      kill()
      start([])
    }

    step = random_step(edit rng, kinds, drawn_months, model.size)
    if not can_be_sent(model, step) { continue }
    var next = copy model
    if take_in_model(edit next, step) {
      expect take_on_server(team, model, step) succeeds
      model = next
      taken.add(step.kind)
    } else {
      expect take_on_server(team, model, step) fails e and e.kind is :invalid | :forbidden
    }

    shown = chief.send(Server.volumes.list())[0].stretches
    expect shown.size == model.size
    for position, plain in model.sorted_by(it => it.letters[..]) {
      ShownStretch { span, editor, room, .. } = shown[position]
      expect span == plain.span() and editor == names[plain.editor]
      expect (room.entries, room.allowance) == (plain.entries, plain.allowance)
      expect room.accepted.entries == plain.accepted().sum(it => it.entries)
      expect room.accepted.lines == plain.accepted().sum(it => it.lines)
      expect room.spare() == max(0, plain.free_lines())
    }
  }

  for plain in model {
    events = chief.send(Server.history.of_stretch(on_server(team, plain).stretch)).reversed()
    expect events.filter_map(it => it.text.cut_text("accepted with ").1.map(rest => Text(rest)))
      == plain.reversals
  }

  expect kinds.filter(it => not taken.has(it)) == []
  model
}

test "the server allows just what a plain model does, and agrees on the figures" with scenarios {
  set_time_limit(10m)
  seed = u8(each(1..=8))
  play(() => {
    _ = compare(seed, Kind.all[..Int(Kind.propose_whole)], months, 1_200)
  })
}

test "it also agrees with the model as stretches are split and passed on" with scenarios {
  set_time_limit(10m)
  seed = u8(each(1..=8))
  play(() => {
    model =
      compare(seed, Kind.all[..Int(Kind.hand_back)], ["2027-01", "2027-02", this_month], 1_800)
    expect model.any(it => it.is_part)
  })
}

test "it also agrees with the model as gifts are handed back" with scenarios {
  set_time_limit(10m)
  seed = u8(each(1..=8))

  // It takes three steps in a row to hand a gift back, so those are drawn more often.
  kinds = Kind.all + [Kind.ask, :give, :hand_back].flat_map(it => [it, it])
  play(() => {
    _ = compare(seed, kinds, ["2027-01", "2027-02", this_month], 1_800)
  })
}

// ## On the screens

// Takes a run's allowed steps, and every so often calls `look` with the chief's tab, the team and
// the model.
fn watch(seed: u8, look: fn(BrowserTab, Team, [PlainStretch])) {
  var model = new_model(), rng = random.new(seed)
  team = small_volume()
  tab = team.chief.open_tab("/")

  // Those that change the figures are drawn more often.
  kinds = Kind.all + [Kind.accept, :ask, :give, :hand_back, :agree].flat_map(it => [it, it])
  for i in 0..800 {
    if i % 40 == 0 { look(tab, team, model) }
    step = random_step(edit rng, kinds, ["2027-02", this_month], model.size)
    var next = copy model
    if can_be_sent(model, step) and take_in_model(edit next, step) {
      take_on_server(team, model, step)
      model = next
    }
  }
}

// The whole numbers in what a selector finds, so that these tests don't depend on the wording.
fn numbers(tab: BrowserTab, selector: Str) -> List<Int> {
  tab.texts(css(selector)).flat_map(text => text.words().list().filter_map(it => it.to_int()))
}

test "wherever a volume's overrun is shown, so are the entries and lines that have no pace"
    with scenarios, test_tabs {
  set_time_limit(10m)
  seed = u8(each(1..=4))
  play(() => watch(seed, (tab, _, model) => {
    unpaced = model.filter(it => it.accepted().all(report => report.entries == 0))
    entries = unpaced.sum(it => it.entries)
    lines = unpaced.sum(it => max(it.allowance, it.accepted().sum(report => report.lines)))
    expected: List<Int> = if unpaced.is_empty() { [] } else { [entries, lines] }

    tab.visit("/")
    has_overrun = not tab.has_text(css(".stats"), "No pace yet")
    expect numbers(tab, ".stats > :first-child .caveat") == if has_overrun { expected } else { [] }
    tab.visit("/volumes")
    is_on_cover = tab.has_text(css(".cover"), "at this pace")
    expect numbers(tab, ".cover .caveat") == if is_on_cover { expected } else { [] }
  }))
}

test "a stretch's and a volume's average left come with the used lines that they leave out"
    with scenarios, test_tabs {
  set_time_limit(10m)
  seed = u8(each(1..=2))
  play(() => watch(seed, (tab, team, model) => {
    var total = 0
    for plain in model {
      lines = plain.reports.values().filter(it => it.status is not :accepted).sum(it => it.used())
      total += lines
      tab.visit("/stretches/{on_server(team, plain).stretch}")
      expect numbers(tab, ".verdict .caveat") == [lines].filter(it => it > 0)
    }

    tab.visit("/")
    expect numbers(tab, ".stats > :last-child .caveat") == [total].filter(it => it > 0)
  }))
}

// The lines of the account that come before its allowance, and the allowance.
fn in_figures(account: [Text]) -> (List<(Text, Int)>, Int) {
  rows = account.map(line => {
    (label, figure) = line.cut_text(" | ")
    (Text(label), figure?.replace("−", "-").to_int() else panic("not a number"))
  })

  end = rows.find_where(((label, _)) => label == "Allowance") else panic("there's no allowance")
  (rows[..end], rows[end].1)
}

test "an account has what its stretch gave and gained, and adds up to its allowance"
    with scenarios, test_tabs {
  set_time_limit(10m)
  seed = u8(each(1..=2))
  play(() => watch(seed, (tab, team, model) => {
    for who, plain in model {
      given = model.flat_map(it => it.gifts).filter(it => it.giver == who)
      gifts: List<(Text, Int)> = [
        ("Given to colleagues", -given.sum(it => it.lines - it.handed_back)),
        ("Gained from colleagues", plain.gifts.sum(it => it.lines - it.handed_back)),
      ]

      tab.visit("/stretches/{on_server(team, plain).stretch}")
      (rows, allowance) = in_figures(read_account(tab))
      expect rows.filter(it => it.0.ends_with("colleagues")) == gifts.filter(it => it.1 != 0)
      expect allowance == plain.allowance
      expect if rows.is_empty() { allowance == 18 } else { rows.sum(it => it.1) == allowance }
    }
  }))
}
