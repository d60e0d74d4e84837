// The advice that has been left on a tree.
import icons { Icon }
import locale
import widgets/dialog
import ../../src/advice { ListedAdvice, TreeAdvice }

pub view AdviceSection(tree_id: Str, given: TreeAdvice) {
  <section class="stack">
    <h2>"Teacher's advice"</h2>
    if given.newest_first.is_empty() { <p class="muted">"There's none for this tree yet."</p> }
    for item in given.newest_first { <AdviceNote tree_id={tree_id} item={item}/> }
    if given.may_add {
      <form
        key={tree_id}
        on.submit={
          await Server.advice.add(tree_id, form)
          form.reset()
        }
      >
        <div>
          <textarea
            name="text"
            aria-label="New advice"
            placeholder="What should everyone know?"
            required
          ></textarea>
        </div>
        <div><button>"Leave advice"</button></div>
      </form>
    }
  </section>
}

view AdviceNote(tree_id: Str, item: ListedAdvice) {
  <article class="advice">
    <p class="written">{item.text}</p>
    <small class="muted">"{item.author} · {locale.date(item.day)}"</small>
    if item.may_remove {
      <button
        class="ghost icon small"
        aria-label="Remove this advice"
        on.click={
          if await dialog.confirm(
            "Remove this advice?",
            detail: item.text,
            accept: "Remove",
            is_destructive: true,
          ) {
            await Server.advice.remove(tree_id, item.id)
          }
        }
      >
        <Icon name={icons.x}/>
      </button>
    }
  </article>
}
