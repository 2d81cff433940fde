// The rows that are saved. The files in rules/ say how they may change.
import time { Date, YearMonth }
import server/store
import ../share/alphabet { Span }
import ../share/room { Room, Tally }
import ../share/split { Split }
import ../share/terms { Count, Entries, Figures, Heading, Lines, Note, VolumeTerms }

// Until a volume is opened it's only a plan. `shared_out` is the sum of its stretches' allowances.
pub data Volume { terms: VolumeTerms, shared_out: Int = 0, is_open: Bool = false }
  where not is_open or shared_out == terms.total

// What a chief changed about a volume after it was opened.
pub data Correction { chief_id: Text, at: Moment, was: Heading, became: Heading }

pub Correction is store.Row { became as "now" }

// The stretch that a part was split from, and the month of that in UTC.
pub data Origin { stretch_id: Text, month: YearMonth }

pub data Stretch {
  volume_id: Text,
  span: Span,
  editor_id: Text,
  entries: Entries,
  allotted: Lines,     // by the chief in the plan, or by the split that made it
  received: Size = 0,  // from colleagues, less what it handed back
  given: Size = 0,     // less what was handed back to it
  accepted: Tally = Tally {},
  pending: Tally = Tally {},
  passed: Size = 0,  // to the parts that were split from it
  origin: Origin? = none,
} where accepted.entries + pending.entries <= entries

pub fn Stretch.allowance(self) -> Int {
  claim result + @given + @passed == @allotted + @received

  @allotted + @received - @given - @passed
}

// The earliest month that it can report. The rules and the mutations both call this, so only its
// claims would notice a mistake.
pub fn Stretch.first_month(self, volume: Volume) -> YearMonth {
  claim result == volume.terms.first_month or result == @origin?.month
  claim result >= volume.terms.first_month
  claim if @origin is some(origin) { result >= origin.month }

  first = volume.terms.first_month
  if @origin is some(origin) and origin.month > first { origin.month } else { first }
}

pub fn Stretch.has_begun(self) -> Bool {
  @accepted != Tally {} or @pending != Tally {} or @received + @given > 0
}

pub fn Stretch.room(self, volume: Volume) -> Room {
  claim result.entries == @entries and result.minimum == volume.terms.minimum
  claim result.allowance == @allotted + @received - @given - @passed
  claim result.accepted == @accepted and result.pending == @pending

  Room {
    entries: @entries,
    minimum: volume.terms.minimum,
    allowance: @allowance(),
    accepted: @accepted,
    pending: @pending,
  }
}

pub data StretchIndexes { volume: store.Index<Text>, editor: store.Index<Text> }

pub StretchIndexes is store.Indexes<Text, Stretch> {
  fn add_keys(edit self, _id: Text, stretch: Stretch) {
    @volume.add(stretch.volume_id)
    @editor.add(stretch.editor_id)
  }
}

pub type ReportStatus = waiting | accepted | returned

pub data Report {
  stretch_id: Text,
  month: YearMonth,
  figures: Figures,
  status: ReportStatus = :waiting,
  revision: Int = 1,  // goes up each time it's handed in again, even with the same figures

  // The most lines that it has been returned with since it was last accepted. They count as used
  // until a chief accepts it, whatever its editor corrects it to.
  held: Count = 0,
}

fn Report.tally(self) -> Tally { Tally { entries: @figures.entries, lines: @figures.lines } }

// What a report adds to each of its stretch's totals. The rules and the mutations both call these
// two, so only their claims would notice a mistake.
pub fn Report.accepted(self) -> Tally {
  claim if @status is :accepted {
    result.entries == @figures.entries and result.lines == @figures.lines
  }

  claim if @status is not :accepted { result.entries == 0 and result.lines == 0 }

  if @status is :accepted { @tally() } else { Tally {} }
}

pub fn Report.pending(self) -> Tally {
  claim if @status is :accepted { result.entries == 0 and result.lines == 0 }
  claim if @status is not :accepted {
    result.entries == @figures.entries and result.lines == max(@figures.lines, @held)
  }

  if @status is :accepted { return Tally {} }
  Tally { ..@tally(), lines: max(@figures.lines, @held) }
}

pub data ReportIndexes { stretch: store.Index<Text>, month: store.Index<(Text, Date)> }

pub ReportIndexes is store.Indexes<Text, Report> {
  fn add_keys(edit self, _id: Text, report: Report) {
    @stretch.add(report.stretch_id)
    @month.add_unique((report.stretch_id, report.month.first_day()))
  }
}

// What an editor or a chief wrote about a report or a request.
pub data Remark { author_id: Text, at: Moment, text: Note }

pub type Verdict = given(lines: Lines) | declined | withdrawn

// The id says whether this came before or after a split, even in the same millisecond. Answers from
// before there were splits have none.
pub data Answer { verdict: Verdict, remark: Remark, id: Text? = none }

// The lines of a gift that went back, and the asker's editor who sent them. As with an answer, the
// id says whether this came before or after a split.
pub data HandBack { id: Text, lines: Lines, editor_id: Text, at: Moment }

// One stretch asks another for lines, so `asker_id` and `giver_id` are stretches' ids.
pub data Request {
  asker_id: Text,
  giver_id: Text,
  lines: Lines,
  reason: Remark,
  answer: Answer? = none,
  handed_back: HandBack? = none,
} where asker_id != giver_id and lines_given(answer) <= lines

// This is a Count so that the proofs of the sums know that `lines_kept` can't overflow.
pub fn lines_given(answer: Answer?) -> Count {
  claim match answer?.verdict {
    some(:given(lines)) => result == lines
    none | some(:declined) | some(:withdrawn) => result == 0
  }

  if answer?.verdict is some(:given(lines)) { lines } else { 0 }
}

// What a request adds to the lines that its giver has given, and that its asker has received.
pub fn Request.lines_kept(self) -> Int {
  claim if @handed_back is some(back) { result + back.lines == lines_given(@answer) }
  claim if @handed_back is none { result == lines_given(@answer) }

  lines_given(@answer) - (@handed_back?.lines else 0)
}

// The requests that one stretch makes of another in a month share this key.
pub fn Request.monthly_key(self) -> (Text, Text, Date) {
  (@asker_id, @giver_id, time.date(@reason.at).year_month().first_day())
}

pub data RequestIndexes {
  stretch: store.Index<Text>,
  open: store.Index<(Text, Text)>,
  monthly: store.Index<(Text, Text, Date)>,
}

pub RequestIndexes is store.Indexes<Text, Request> {
  fn add_keys(edit self, _id: Text, request: Request) {
    @stretch.add(request.asker_id)
    @stretch.add(request.giver_id)
    @monthly.add(request.monthly_key())
    if request.answer is none { @open.add_unique((request.asker_id, request.giver_id)) }
  }
}

pub type Change = entries(was: Entries, became: Entries) | editor(was: Text, became: Text)

// What a chief changed about a stretch after its volume was opened.
pub data Amendment { chief_id: Text, at: Moment, change: Change }

// The editor who lost their stretch by this. A chief who hands over their own hasn't lost it.
pub fn Amendment.taken_from(self) -> Text? {
  if @change is :editor(was, _) and was != @chief_id { was } else { none }
}

pub data AmendmentIndexes { takings: store.Index<Text> }

pub AmendmentIndexes is store.Indexes<(Text, Text), Amendment> {
  fn add_keys(edit self, key: (Text, Text), amendment: Amendment) {
    if amendment.taken_from() is not none { @takings.add(key.0) }
  }
}

// A reversal is a chief's return of a report that had been accepted. This has the figures that it
// had then. The whole team sees it, so the reason is kept apart, among the report's remarks.
pub data Reversal {
  chief_id: Text,
  at: Moment,
  stretch_id: Text,
  month: YearMonth,
  figures: Figures,
}

pub data ReversalIndexes { stretch: store.Index<Text> }

pub ReversalIndexes is store.Indexes<(Text, Text), Reversal> {
  fn add_keys(edit self, _key: (Text, Text), reversal: Reversal) {
    @stretch.add(reversal.stretch_id)
  }
}

// A proposal ends if its stretch changes hands another way.
pub type Outcome = agreed | declined | withdrawn | ended

// Who closed a proposal, and when. Ids sort in the order they were made, whatever the clock says.
// The stretch that an agreed split makes has this id too.
pub data Closing { id: Text, outcome: Outcome, user_id: Text, at: Moment }

// A chief proposes that `successor_id` take over a stretch, which then had this span and this
// editor. Once it's agreed to, it's the record of that.
pub data Proposal {
  stretch_id: Text,
  span: Span,
  chief_id: Text,
  at: Moment,
  editor_id: Text,
  successor_id: Text,
  split: Split? = none,  // or none for the whole stretch
  closing: Closing? = none,
}

// `open` and `agreed` are by the stretch.
pub data ProposalIndexes {
  open: store.Index<Text>,
  agreed: store.Index<Text>,
  chief: store.Index<Text>,
}

pub ProposalIndexes is store.Indexes<Text, Proposal> {
  fn add_keys(edit self, _id: Text, proposal: Proposal) {
    @chief.add(proposal.chief_id)
    if proposal.closing is none { @open.add_unique(proposal.stretch_id) }
    if proposal.closing?.outcome is some(:agreed) { @agreed.add(proposal.stretch_id) }
  }
}
