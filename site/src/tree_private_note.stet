// The owner's own note on a tree. For anyone else the query is refused.
import editing { Draft }
import icons { Icon }
import widgets/toasts
import ../../src/private_notes { Note }

pub view PrivateNoteSection(tree_id: Str) {
  live saved = Server.private_notes.of_tree(tree_id)

  <section class="stack">
    <h2 class="row"><Icon name={icons.lock}/>"For your eyes only"</h2>
    if @saved is some(text) { <PrivateNoteForm tree_id={tree_id} text={text}/> }
  </section>
}

// A phone or a tablet may be shared with the family, so what's typed isn't kept on it.
view PrivateNoteForm(tree_id: Str, text: Note) {
  var draft = Draft.of(text)

  <form
    edits={edit @draft}
    key={tree_id}
    data-never-store=""
    on.submit={
      await Server.private_notes.save(tree_id, form)
      toasts.show("Your note has been saved.", kind: :success)
    }
  >
    <div>
      <textarea
        aria-label="Private note"
        placeholder="Where it came from, what it cost, who is to have it"
        value={edit @draft}
      ></textarea>
    </div>
    <div><button>"Save note"</button></div>
  </form>
}
