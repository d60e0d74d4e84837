// What the teacher, or the owner, wants everyone who works on a tree to know.
import calls
import time { Date }
import server/backend { Tx, User }
import ./access
import ./account
import ./planning
import ./state { Advice, State }

pub type AdviceText = state.AdviceText

pub data ListedAdvice { key id: Text, text: Text, author: Text, day: Date, may_remove: Bool }
pub data TreeAdvice { newest_first: List<ListedAdvice>, may_add: Bool }

export query of_tree(user: User, db: State, tree_id: Text) -> TreeAdvice {
  listed = access.advice(db, user, tree_id).map((key, advice) => ListedAdvice {
    id: key.1,
    text: advice.text,
    author: account.name_of(db, advice.author_id),
    day: advice.day,
    may_remove: access.may_remove_advice(user.id, user.role, advice),
  })

  TreeAdvice { newest_first: listed.reversed(), may_add: access.may_advise(user.role) }
}

export mutation add(edit db: State, edit tx: Tx, tree_id: Text, text: AdviceText) {
  if not access.may_advise(tx.role) {
    fail calls.forbidden("Only the teacher and the owner can leave advice.")
  }

  _ = access.tree(db, tree_id)
  db.advice.insert((tree_id, tx.new_id()), Advice {
    text,
    author_id: tx.user_id,
    day: planning.today(tx.now),
  })
}

// Advice is never edited, so its id is enough to say which was meant.
export mutation remove(edit db: State, edit tx: Tx, tree_id: Text, id: Text) {
  saved = db.advice.get((tree_id, id)) else return
  if not access.may_remove_advice(tx.user_id, tx.role, saved) {
    fail calls.forbidden("That's someone else's advice.")
  }

  db.advice.remove((tree_id, id))
}
