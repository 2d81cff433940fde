// One request for lines in a list, with the buttons that its reader may use.
import locale
import ../../share/terms { Lines }
import ../../share/wording
import ../../src/requests { ShownRequest }
import ../../src/rows { Verdict }
import ./giving { WaitNotice, why_not_give }
import ./parts { Quote }
import ./request_forms { DeclineForm, GiveForm, HandBackForm }

pub view RequestItem(request: ShownRequest) {
  ShownRequest { asker, giver, .. } = request

  <li class="item request" tabindex="-1">
    <div class="body">
      <div class="row">
        <h3>"{wording.lines(request.lines)} from {giver.span.label()} to {asker.span.label()}"</h3>
        <Outcome verdict={request.answer?.verdict}/>
        if request.handed_back is some(lines) {
          <span class="badge">"{lines.with_commas()} handed back"</span>
        }
      </div>
      <p class="muted">
        "Asked by {request.reason.author} on {locale.moment_date(request.reason.at)}"
      </p>
      <Quote remark={request.reason}/>
      if request.answer is some(answer) {
        <Quote remark={answer.remark}/>
      } else {
        <WaitNotice stretch={giver}/>
      }
    </div>
    if request.answer is none { <Buttons request={request}/> }
    if asker.is_mine
        and request.handed_back is none
        and request.answer?.verdict is some(:given(lines)) {
      <HandBackButton request={request} given={lines}/>
    }
  </li>
}

view Outcome(verdict: Verdict?) {
  match verdict {
    none => <span class="badge warning">"Not answered"</span>
    some(:given(lines)) => <span class="badge success">"{lines.with_commas()} given"</span>
    some(:declined) => <span class="badge">"Declined"</span>
    some(:withdrawn) => <span class="badge">"Withdrawn"</span>
  }
}

view Buttons(request: ShownRequest) {
  var is_giving = false
  var is_declining = false

  <div class="row">
    if request.asker.is_mine {
      <button
        class="ghost"
        aria-label="Withdraw the request to {request.giver.span.label()}"
        on.click={await Server.requests.withdraw(request.id)}
      >
        "Withdraw"
      </button>
    }
    if request.giver.is_mine {
      span = request.asker.span.label()
      <button class="ghost" aria-label="Decline {span}" on.click={@is_declining = true}>
        "Decline"
      </button>
      if why_not_give(request.giver) is some(reason) {
        <span class="muted">{reason}</span>
      } else {
        <button aria-label="Give lines to {span}" on.click={@is_giving = true}>"Give lines"</button>
      }
    }
  </div>
  if @is_giving {
    <GiveForm request={request} on.close={@is_giving = false}/>
  }
  if @is_declining {
    <DeclineForm request={request} on.close={@is_declining = false}/>
  }
}

view HandBackButton(request: ShownRequest, given: Lines) {
  var is_open = false

  <div class="row">
    <button
      class="ghost"
      aria-label="Hand back the gift of {wording.lines(given)} from {request.giver.span.label()}"
      on.click={@is_open = true}
    >
      "Hand back"
    </button>
  </div>
  if @is_open {
    <HandBackForm request={request} given={given} on.close={@is_open = false}/>
  }
}
