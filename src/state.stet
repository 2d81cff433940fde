// What the server saves, and the rules that it follows. Rows are held in memory, and each change is
// synced to a log on disk before the reply is sent.
import time { YearMonth }
import unicode { name_key }
import server/members
import server/private_rows { Private }
import server/saved_state
import server/store
import ./roles { Role }
import ./rows {
  Amendment, AmendmentIndexes, Correction, Proposal, ProposalIndexes, Remark, Report, ReportIndexes,
  Request, RequestIndexes, Reversal, ReversalIndexes, Stretch, StretchIndexes, Volume,
}
import ./rules/giving
import ./rules/letters
import ./rules/names
import ./rules/proposals
import ./rules/quotas
import ./rules/records
import ./rules/reports
import ./rules/requests
import ./rules/splits
import ./rules/sums
import ./rules/volumes

// A form shows the message that follows each `where`.
pub type UserName = Text
  where not it.is_blank() and it.char_count() <= 100, "Enter a name of up to 100 characters."

pub type State {
  // By user id. Show these to others, and not email addresses.
  pub names: store.Table<Text, UserName> = store.Table(),
  pub volumes: store.Table<Text, Volume> = store.Table(),
  pub stretches: store.Table<Text, Stretch, store.InMemory, StretchIndexes> = store.Table(),
  pub reports: store.Table<Text, Report, store.InMemory, ReportIndexes> = store.Table(),
  pub requests: store.Table<Text, Request, store.InMemory, RequestIndexes> = store.Table(),
  pub proposals: store.Table<Text, Proposal, store.InMemory, ProposalIndexes> = store.Table(),

  // By the volume's id and then their own.
  pub corrections: store.Table<(Text, Text), Correction> = store.Table(),

  // By the stretch's id and then their own.
  pub amendments: store.Table<(Text, Text), Amendment, store.InMemory, AmendmentIndexes> =
    store.Table(),

  // By the report's id and then their own. One stays even if its report is withdrawn.
  pub reversals: store.Table<(Text, Text), Reversal, store.InMemory, ReversalIndexes> =
    store.Table(),

  // By the report's id and then their own. A remark's owner is its stretch.
  pub remarks: store.Table<(Text, Text), Private<Remark>> = store.Table(),
}

pub State is store.Tables

// The rules and the mutations both call these four, so only their claims would notice a mistake.
pub fn State.is_open(self, volume_id: Str) -> Bool {
  claim result == (@volumes.get(volume_id) is some(volume) and volume.is_open)

  @volumes.get(volume_id)?.is_open == true
}

pub fn State.is_editor(self, user_id: Str, stretch_id: Str) -> Bool {
  claim result == (@stretches.get(stretch_id) is some(stretch) and stretch.editor_id == user_id)

  @stretches.get(stretch_id)?.editor_id == user_id
}

// The earliest month that a volume has a report for, whatever the chief has said of it.
pub fn State.first_reported(self, volume_id: Str) -> YearMonth? {
  claim every _, report in @reports.contents() {
    if @stretches.row(report.stretch_id)?.volume_id == volume_id {
      result is some(first) and first <= report.month
    }
  }

  claim if result is some(first) {
    any _, report in @reports.contents() {
      @stretches.row(report.stretch_id)?.volume_id == volume_id and report.month == first
    }
  }

  // This reads every volume's reports, which is fine for something as rare as a correction.
  reports =
    @reports.all().values().filter(it => @stretches.get(it.stretch_id)?.volume_id == volume_id)
  reports.min_by(it => it.month)?.month
}

// Whether another member has this name. A withdrawn invitation's name is only kept for the history.
pub fn State.has_namesake(self, team: members.Members, user_id: Str, name: Str) -> Bool {
  claim result == any id, other in @names.contents() {
    id != user_id and team.get(id) is not none and name_key(other) == name_key(name)
  }

  wanted = name_key(name)
  @names.all().to_list().any(((id, other)) => {
    id != user_id and team.get(id) is not none and name_key(other) == wanted
  })
}

pub const database = saved_state.Database<State>.new()

// Users sign in with an email address that they've shown is theirs. Their session is in a cookie.
pub const store_options: saved_state.Options = saved_state.Options {
  members: members.Options {
    token_transport: :cookie,
    names: :confirmed_emails,
    top_role: Role.chief.rank(),  // so that a chief who leaves can be disabled by another
  },
}

pub State is saved_state.Stored {
  keeps_members = true
  keeps_jobs = true
  staff_role = Role.chief.rank()  // The lowest rank for an export that takes `Staff`.

  // This runs after every change. If a rule is broken, nothing is saved. Those with a
  // `proved require` are also proved for every mutation, including any that's added later. Each
  // heading has a file in rules/, whose functions compare the State before a change with the one
  // after, and its tests.
  fn rules(before: State, after: State, edit tx: saved_state.Tx) {
    State {
      names: _,
      volumes: _,
      stretches: _,
      reports: _,
      remarks: _,
      requests: _,
      proposals: _,
      corrections: _,
      amendments: _,
      reversals: _,
    } = after

    is_chief = roles.is_chief(tx.role)

    // ## Names

    tx.guard_rule(
      "only a chief can set someone else's name",
      names.only_a_chief_names_others(before, after, tx.user_id, is_chief),
    )

    kept_names = tx.keeps_rule(
      "nobody is given a name that another member has",
      names.new_names_are_unique(before, after, tx.members),
    )
    proved require kept_names

    kept_names_visible = tx.keeps_rule(
      "nobody is given a name with an invisible character",
      names.new_names_are_visible(before, after),
    )
    proved require kept_names_visible

    // ## Volumes and their terms

    kept_terms = tx.keeps_rule(
      "only a chief or an agreement sets a volume's or a stretch's terms",
      volumes.only_a_chief_sets_terms(before, after, is_chief),
    )
    proved require kept_terms

    kept_open_volumes = tx.keeps_rule(
      "only an open volume's title and first month can change",
      volumes.only_headings_are_corrected(before, after),
    )
    proved require kept_open_volumes

    kept_allotments = tx.keeps_rule(
      "an open volume's stretches keep what they were allotted",
      volumes.allotments_are_fixed(before, after),
    )
    proved require kept_allotments

    kept_opening = tx.keeps_rule(
      "a volume opens with its total shared out, and the minimum for every entry",
      volumes.volumes_open_with_room(before, after),
    )
    proved require kept_opening

    kept_reserve = tx.keeps_rule(
      "entries are only added where there are lines to reserve for them",
      volumes.added_entries_have_room(before, after),
    )
    proved require kept_reserve

    // ## Letters

    kept_letters = tx.keeps_rule(
      "an open volume's stretches and letters change only by an agreed split",
      letters.letters_change_only_by_agreement(before, after),
    )
    proved require kept_letters

    kept_words = tx.keeps_rule(
      "no word belongs to two stretches of a volume",
      letters.words_have_one_stretch(before, after),
    )
    proved require kept_words

    kept_letters_visible = tx.keeps_rule(
      "no stretch is given letters with an invisible character",
      letters.new_letters_are_visible(before, after),
    )
    proved require kept_letters_visible

    // ## Splits

    kept_parts = tx.keeps_rule(
      "a split makes and loses nothing, and leaves both parts enough",
      splits.splits_lose_nothing(before, after),
    )
    proved require kept_parts

    // ## Reports

    kept_first_month = tx.keeps_rule(
      "no report is from before its stretch's first month",
      reports.reports_follow_the_first_month(before, after),
    )
    proved require kept_first_month

    kept_reporting = tx.keeps_rule(
      "only its editor hands in a stretch's reports, and only a chief decides on them",
      reports.editors_report_and_chiefs_decide(before, after, tx.user_id, is_chief),
    )
    proved require kept_reporting

    kept_used = tx.keeps_rule(
      "accepted or returned lines stay used until a chief accepts other figures",
      reports.held_lines_stay_used(before, after, is_chief),
    )
    proved require kept_used

    kept_owners = tx.keeps_rule(
      "a remark belongs to its report's stretch",
      reports.remarks_have_the_right_owner(before, after),
    )
    proved require kept_owners

    // ## Giving lines

    kept_consent = tx.keeps_rule(
      "lines move only with the giving editor's consent",
      giving.only_its_editor_gives(before, after, tx.user_id),
    )
    proved require kept_consent

    kept_wait = tx.keeps_rule(
      "for 30 days after a stretch is taken from its editor, only they give its lines",
      giving.taken_stretches_keep_their_lines(before, after, tx.user_id, tx.now),
    )
    proved require kept_wait

    kept_floor = tx.keeps_rule(
      "nobody gives away lines that are used or reserved",
      giving.givers_keep_enough(before, after),
    )
    proved require kept_floor

    kept_up_to_date = tx.keeps_rule(
      "no stretch gives lines while last month's report is due",
      giving.givers_have_reported(before, after, tx.now),
    )
    proved require kept_up_to_date

    // ## Requests and handing back

    kept_requests = tx.keeps_rule(
      "a request is made by its asker, and answered once by its giver",
      requests.requests_are_answered_once(before, after, tx.user_id),
    )
    proved require kept_requests

    kept_hand_backs = tx.keeps_rule(
      "a gift is handed back once, by its stretch's editor, and no more than was given",
      requests.gifts_are_handed_back_once(before, after, tx.user_id),
    )
    proved require kept_hand_backs

    // ## Handovers and proposals

    kept_editors = tx.keeps_rule(
      "a stretch isn't taken from an editor who is still on the team",
      proposals.editors_keep_their_stretches(before, after, tx),
    )
    proved require kept_editors

    kept_proposing = tx.keeps_rule(
      "only a chief makes a proposal, and it's true",
      proposals.chiefs_propose(before, after, tx, is_chief),
    )
    proved require kept_proposing

    kept_closings = tx.keeps_rule(
      "a proposal is closed once, and only its editor answers it",
      proposals.proposals_are_closed_once(before, after, tx, is_chief),
    )
    proved require kept_closings

    kept_endings = tx.keeps_rule(
      "a proposal ends when its stretch changes hands",
      proposals.proposals_end_with_their_editors(before, after),
    )
    proved require kept_endings

    kept_agreements = tx.keeps_rule(
      "an agreement does exactly what was proposed",
      proposals.agreements_are_carried_out(before, after, tx),
    )
    proved require kept_agreements

    // ## Records

    kept_amendments_recorded = tx.keeps_rule(
      "every handover and revision is on record",
      records.amendments_are_recorded(before, after),
    )
    proved require kept_amendments_recorded

    kept_amendments_true = tx.keeps_rule(
      "an amendment is true, and stays on record",
      records.amendments_are_true(before, after, tx.user_id, tx.now),
    )
    proved require kept_amendments_true

    kept_reversals_recorded =
      tx.keeps_rule("every reversal is on record", records.reversals_are_recorded(before, after))
    proved require kept_reversals_recorded

    kept_reversals_true = tx.keeps_rule(
      "the record of a reversal is true, and never changes",
      records.reversals_are_true(before, after, tx.user_id, tx.now),
    )
    proved require kept_reversals_true

    kept_corrections_recorded = tx.keeps_rule(
      "every correction of an open volume is on record",
      records.corrections_are_recorded(before, after),
    )
    proved require kept_corrections_recorded

    kept_corrections_true = tx.keeps_rule(
      "the record of a correction is true, and never changes",
      records.corrections_are_true(before, after, tx.user_id, tx.now),
    )
    proved require kept_corrections_true

    kept_signatures = tx.keeps_rule(
      "a request or an answer says who made it, and when",
      records.requests_are_signed(before, after, tx.user_id, tx.now),
    )
    proved require kept_signatures

    kept_hand_backs_true = tx.keeps_rule(
      "the record of a handing back is true, and never changes",
      records.hand_backs_are_true(before, after, tx.user_id, tx.now),
    )
    proved require kept_hand_backs_true

    // ## Quotas

    kept_earliest_year = tx.keeps_rule(
      "a volume's work doesn't start in the distant past",
      quotas.months_are_limited(before, after),
    )
    proved require kept_earliest_year

    kept_request_quota = tx.keeps_rule(
      "a stretch only asks another so often in a month",
      quotas.requests_are_limited(before, after),
    )
    proved require kept_request_quota

    kept_remark_quota = tx.keeps_rule(
      "an editor only adds so many notes to a report",
      quotas.remarks_are_limited(before, after, is_chief),
    )
    proved require kept_remark_quota
  }

  fn invariants(before: State, after: State, edit checks: saved_state.Checks) {
    kept_allowances =
      checks.keeps_rule("a volume's allowances add up", sums.allowances_add_up(before, after))
    proved require kept_allowances

    kept_tallies = checks.keeps_rule(
      "a stretch's totals are the sums of its reports",
      sums.reports_add_up(before, after),
    )
    proved require kept_tallies

    kept_gifts =
      checks.keeps_rule("every line that moves is on record", sums.gifts_add_up(before, after))
    proved require kept_gifts
  }
}
