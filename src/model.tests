// Plays long runs of reports, requests and revisions on the server and on a plain model of
// NOTES.md. The model keeps no totals and calls none of the app's arithmetic. Its numbers are
// small, so that a run often lands exactly on a limit.
import calls { Seen }
import random
import server/scenarios { kill, start }
import ../share/terms { Entries, Figures, Lines, VolumeTerms }
import ../share/wording
import ./account { signed_in }
import ./history
import ./main { play }
import ./people { invited }
import ./plans
import ./reports
import ./requests
import ./rows { ReportStatus }
import ./stretches
import ./team { Editor, stretch_terms, volume_terms }
import ./volumes

const minimum = 2

// February is drawn more often, since there are no gifts without it.
const months: List<Text> = ["2026-10", "2026-11", "2026-12", "2027-01", "2027-02", "2027-02"]

type Kind = hand_in | correct | withdraw | accept | send_back | ask | give | decline | revise

// `who` is the stretch that it's about, which is 0 or 1. Each kind uses the figures that it needs.
data Step { kind: Kind, who: Int, month: Text, entries: Int, lines: Int }

data PlainReport {
  entries: Int,
  lines: Int,
  status: ReportStatus = :waiting,
  last_accepted: Int = 0,
}

data PlainStretch {
  entries: Int = 4,
  allowance: Int = 18,
  reports: Map<Text, PlainReport> = Map(),
  wanted: Int? = none,  // what the other stretch is asking it for
  times_asked: Int = 0,
  undone: List<Text> = [],  // the figures of each accepted report that was returned
}

fn PlainStretch.accepted(self) -> List<PlainReport> {
  @reports.values().filter(it => it.status is :accepted)
}

fn PlainStretch.free_lines(self) -> Int {
  used = @reports.values().sum(it => max(it.lines, it.last_accepted))
  @allowance - used - (@entries - @accepted().sum(it => it.entries)) * minimum
}

fn PlainStretch.makes_sense(self) -> Bool {
  @reports.values().sum(it => it.entries) <= @entries
    and @reports.all((_, it) => it.lines >= it.entries)
}

// A scene is in March 2027.
fn PlainStretch.owes_last_month(self) -> Bool {
  not @reports.has("2027-02") and @reports.values().sum(it => it.entries) < @entries
}

// Whether there's a report or a request for the step to name.
fn can_be_sent(model: [PlainStretch], step: Step) -> Bool {
  match step.kind {
    :hand_in | :ask | :revise => true
    :give | :decline => model[step.who].wanted is not none
    :correct | :withdraw | :accept | :send_back => model[step.who].reports.has(step.month)
  }
}

// Takes the step whether or not it's allowed, and returns whether it was.
fn take_in_model(edit model: List<PlainStretch>, step: Step) -> Bool {
  Step { kind, who, month, entries, lines } = step
  var own = copy model[who], other = copy model[1 - who]
  was = copy (own.reports.get(month) else PlainReport { entries, lines })
  is_allowed = match kind {
    :hand_in => not own.reports.has(month)
    :correct => was.status is not :accepted
    :withdraw => was.status is not :accepted and was.last_accepted == 0
    :accept => was.status is :waiting
    :send_back => was.status is not :returned
    :ask => other.wanted is none and lines <= other.free_lines() and other.times_asked < 20
    :give => own.wanted is some(wanted)
      and lines <= min(wanted, own.free_lines())
      and not own.owes_last_month()
    :decline => true
    :revise => entries <= own.entries or (entries - own.entries) * minimum <= own.free_lines()
  }

  match kind {
    :hand_in | :correct => own.reports[month] = PlainReport {
      ..was,
      entries,
      lines,
      status: :waiting,
    }
    :withdraw => _ = own.reports.swap_remove(month)
    :accept => own.reports[month] = PlainReport {
      ..was,
      status: :accepted,
      last_accepted: was.lines,
    }
    :send_back => {
      own.reports[month] = PlainReport { ..was, status: :returned }
      if was.status is :accepted {
        own.undone.push("{wording.entries(was.entries)} in {wording.lines(was.lines)}.")
      }
    }
    :ask => {
      other.wanted = lines
      other.times_asked += 1
    }
    :give => {
      own.allowance -= lines
      other.allowance += lines
      own.wanted = none
    }
    :decline => own.wanted = none
    :revise => own.entries = entries
  }

  model[who] = own
  model[1 - who] = other
  is_allowed and own.makes_sense()
}

fn take_on_server(chief: scenarios.TestClient, editors: [Editor], step: Step) {
  Step { kind, who, month, entries, lines } = step
  own = editors[who]
  match kind {
    :hand_in => _ = own.hand_in(month, entries, lines)
    :correct =>
      own.client.send(Server.reports.correct(own.report(month), Figures { entries, lines }, ""))
    :withdraw => own.client.send(Server.reports.withdraw(own.report(month)))
    :accept => chief.send(Server.reports.accept(own.report(month)))
    :send_back => chief.send(Server.reports.send_back(own.report(month), "Recount."))
    :ask => _ = own.ask(editors[1 - who], lines)
    :give => own.give(request_to(own), lines)
    :decline => own.client.send(Server.requests.decline(request_to(own), ""))
    :revise => {
      seen = Seen.of(chief.send(Server.stretches.get(own.stretch)).stretch.room.entries)
      chief.send(Server.stretches.revise_entries(own.stretch, seen, entries))
    }
  }
}

fn request_to(editor: Editor) -> Text {
  listed = editor.client.send(Server.requests.list(editor.stretch))
  copy (listed.first_where(it => it.giver.is_mine and it.answer is none)
    else panic("none is open")).id
}

fn open_small_volume(chief: scenarios.TestClient) -> List<Editor> {
  volume = chief.send(Server.plans.add(VolumeTerms { ..volume_terms(), total: 36, minimum }))
  editors = ["Ann", "Bo"].map(name => {
    (client, id) = invited(name)
    terms = stretch_terms(name, name, id, 4, 18)
    Editor { client, id, stretch: chief.send(Server.plans.add_stretch(volume, terms)) }
  })

  chief.send(Server.plans.open(Seen.of(chief.send(Server.plans.get(volume)))))
  editors
}

fn random_steps(seed: u8, count: Size) -> List<Step> {
  var rng = random.new(seed)
  List.filled_by(count, _ => {
    kind = Kind.all[rng.below(Kind.all.size)]
    Step {
      kind,
      who: rng.below(2),
      month: months[rng.below(months.size)],
      entries: if kind is :revise { 1 + rng.below(8) } else { rng.below(3) },
      lines: if kind is :ask | :give { 1 + rng.below(6) } else { rng.below(6) },
    }
  })
}

test "the server allows just what a plain model does, and agrees on the figures" with scenarios {
  set_time_limit(10m)
  steps = random_steps(u8(each(1..=8)), 600)
  play(() => {
    chief = signed_in("chief")
    editors = open_small_volume(chief)
    var model = List.filled(2, PlainStretch {}), taken = Set<Kind>()
    for i, step in steps {
      if i % 150 == 149 {
        kill()
        start([])
      }

      if not can_be_sent(model, step) { continue }
      var next = copy model
      if take_in_model(edit next, step) {
        expect take_on_server(chief, editors, step) succeeds
        model = next
        taken.add(step.kind)
      } else {
        expect take_on_server(chief, editors, step) fails e and e.kind is :invalid | :forbidden
      }

      shown = chief.send(Server.volumes.list())
      for who, plain in model {
        room = shown[0].stretches[who].room
        expect (room.entries, room.allowance) == (plain.entries, plain.allowance)
        expect room.accepted.entries == plain.accepted().sum(it => it.entries)
        expect room.accepted.lines == plain.accepted().sum(it => it.lines)
        expect room.spare() == max(0, plain.free_lines())
      }
    }

    for who, plain in model {
      events = chief.send(Server.history.of_stretch(editors[who].stretch)).reversed()
      expect events.filter_map(it => it.text.cut_text("accepted with ").1.map(rest => Text(rest)))
        == plain.undone
    }

    expect Kind.all.filter(it => not taken.has(it)) == []
  })
}
