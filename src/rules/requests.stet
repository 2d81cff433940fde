// How a request for lines is made and answered, and how a gift is handed back.
import ../rows { Request, lines_given }
import ../state { State }

pub fn requests_are_answered_once(before: State, after: State, user_id: Str) -> Bool {
  after.requests.all_changes(before.requests, (_, old_row, new_row) => {
    became = new_row else return false
    was = old_row else return became.answer is none and before.is_editor(user_id, became.asker_id)
    if was.answer is not none {
      return was == Request { ..became, handed_back: was.handed_back }
    }

    is_withdrawn = became.answer?.verdict is some(:withdrawn)
    was == Request { ..became, answer: none }
      and before.is_editor(user_id, if is_withdrawn { became.asker_id } else { became.giver_id })
  })
}

// A request that wasn't granted gave no lines, so none can be handed back.
pub fn gifts_are_handed_back_once(before: State, after: State, user_id: Str) -> Bool {
  after.requests.all_changes(before.requests, (_, old_row, new_row) => {
    if new_row?.handed_back == old_row?.handed_back { return true }
    (some(was), some(back)) = (old_row, new_row?.handed_back) else return false
    was.handed_back is none
      and back.lines <= lines_given(was.answer)
      and before.is_editor(user_id, was.asker_id)
  })
}
