// The only two changes to an entry once it's saved: the owner answers a report, or an entry is
// crossed out. This is a part of recording, since a call's address is made from its module's name.
part of recording

export mutation answer_report(
  edit db: State,
  edit tx: Tx,
  tree_id: Text,
  number: Int,
  is_approved: Bool,
) {
  claim if succeeds {
    db.entries.row((tree_id, number))?.approval
      == if is_approved { :given(tx.user_id) } else { :refused(tx.user_id) }
  }

  access.check_owner(tx, "approve work during a rest")
  var entry = access.entry(db, tree_id, number)
  if entry.approval is not :waiting or entry.crossed_out_by is not none {
    fail calls.invalid("That isn't waiting for an answer any more.")
  }

  entry.approval = if is_approved { :given(tx.user_id) } else { :refused(tx.user_id) }
  db.entries.put((tree_id, number), entry)
}

export mutation cross_out(edit db: State, edit tx: Tx, tree_id: Text, number: Int) {
  entry = access.entry(db, tree_id, number)
  if access.crossing_out_refusal(tx.user_id, tx.role, tx.now, entry) is some(reason) {
    fail calls.forbidden(reason)
  }

  db.entries.put((tree_id, number), Entry { ..entry, crossed_out_by: tx.user_id })
}
