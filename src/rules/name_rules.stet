// The rules about people's names, which `State.rules` applies to every change.
import unicode
import server/saved_state { Tx }
import ../state { Transition }

pub fn keep_to_own_name(change: Transition, edit tx: Tx) {
  Transition { before, after, by_manager, .. } = change
  only_own_name =
    after.names.all_changes(before.names, (member_id, _, _) => member_id == tx.user_id)
  kept = tx.keeps_rule("only a manager can set someone else's name", only_own_name or by_manager)
  proved require kept
}

pub fn keep_names_apart(change: Transition, edit tx: Tx) {
  names = change.after.names

  // The manager whom ADMIN_EMAIL adds is the only one who gives themselves their first name.
  no_name_taken = names.all_changes(change.before.names, (member_id, was, given) => {
    given is not some(name)
      or (was is none and member_id == tx.user_id)
      or (was is some(earlier) and unicode.name_key(earlier) == unicode.name_key(name))
      or names.all().keys().all(id => {
        id == member_id
          or names.get(id) is not some(other)
          or unicode.name_key(other) != unicode.name_key(name)
      })
  })

  kept = tx.keeps_rule("nobody is given another person's name", no_name_taken)
  proved require kept
}
