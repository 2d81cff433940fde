// One proposal in a list, with the buttons that its reader may use.
import locale
import ../../share/split { Split }
import ../../share/wording
import ../../src/proposals { ShownProposal }
import ../../src/rows { Outcome }
import ./giving { SplitDelays }
import ./proposal_forms { AgreeForm, ProposedParts }

pub view Proposals(title: Str, proposals: List<ShownProposal>, is_chief: Bool) {
  if proposals.is_empty() { return }
  <section>
    <h2>{title}</h2>
    <ul class="list">
      for proposal in proposals { <ProposalItem proposal={proposal} is_chief={is_chief}/> }
    </ul>
  </section>
}

view ProposalItem(proposal: ShownProposal, is_chief: Bool) {
  <li class="item proposal" tabindex="-1">
    <div class="body">
      <div class="row">
        <h3><a href="/stretches/{proposal.stretch.id}">{heading(proposal)}</a></h3>
        <Status outcome={proposal.outcome} editor={proposal.editor}/>
      </div>
      <p class="muted">"Proposed by {proposal.chief} on {locale.moment_date(proposal.at)}"</p>
      if proposal.split is some(split) { <SplitTerms proposal={proposal} split={split}/> }
    </div>
    if proposal.outcome is none { <Buttons proposal={proposal} is_chief={is_chief}/> }
  </li>
}

fn heading(proposal: ShownProposal) -> Text {
  ShownProposal { span, editor, successor, .. } = proposal
  split = proposal.split else return "Pass {span.label()} from {editor} to {successor}"
  "Split {span.label()}: {editor} keeps {split.kept.label()}, and {successor} takes {split.passed.label()}"
}

view SplitTerms(proposal: ShownProposal, split: Split) {
  <p class="terms">
    "{split.passed.label()} takes {wording.entries(split.entries)} and {wording.lines(split.lines)} with it."
  </p>
  if proposal.outcome is none {
    <ProposedParts proposal={proposal} split={split}/>
    <SplitDelays stretch={proposal.stretch}/>
  }
}

view Status(outcome: Outcome?, editor: Str) {
  match outcome {
    none => <span class="badge warning">"Not answered"</span>
    some(:agreed) => <span class="badge success">"{editor} agreed"</span>
    some(:declined) => <span class="badge">"{editor} declined"</span>
    some(:withdrawn) => <span class="badge">"Withdrawn"</span>
    some(:ended) => <span class="badge">"Ended by a handover"</span>
  }
}

view Buttons(proposal: ShownProposal, is_chief: Bool) {
  live span = proposal.span.label()
  var is_agreeing = false

  <div class="row">
    if is_chief {
      <button
        class="ghost"
        aria-label="Withdraw the proposal for {@span}"
        on.click={await Server.proposals.withdraw(proposal.id)}
      >
        "Withdraw"
      </button>
    }
    if proposal.stretch.is_mine {
      <button
        class="ghost"
        aria-label="Decline the proposal for {@span}"
        on.click={await Server.proposals.decline(proposal.id)}
      >
        "Decline"
      </button>
      <button aria-label="Agree to the proposal for {@span}" on.click={@is_agreeing = true}>
        "Agree"
      </button>
    }
  </div>
  if @is_agreeing {
    <AgreeForm title={heading(proposal)} proposal={proposal} on.close={@is_agreeing = false}/>
  }
}
