// The rules about requests, which `State.rules` applies to every change.
import server/saved_state { Tx }
import ../state { Transition, is_possible }

// A yes may change the asker's horse, so a request has to be their own word.
pub fn keep_to_own_name(change: Transition, edit tx: Tx) {
  Transition { before, after, .. } = change
  in_own_name = after.requests.all_changes(before.requests, (_, old_row, new_row) => {
    new_row is not some(stored) or (old_row is none and stored.owner == tx.user_id)
  })

  tx.guard_rule("a request is made in one's own name, and never edited", in_own_name)
}

pub fn keep_from_coming_back(change: Transition, edit tx: Tx) {
  Transition { before, after, now, .. } = change
  none_comes_back = after.days.all_changes(before.days, (_, _, _) => false)
    or after.requests.all().keys().all(id => {
      after.requests.get(id) is not some(asked)
        or is_possible(asked, before.days, now)
        or not is_possible(asked, after.days, now)
    })

  kept = tx.keeps_rule("an impossible request never comes back", none_comes_back)
  proved require kept
}
