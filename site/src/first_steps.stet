// What an empty garden shows.
import ../../src/samples
import ./bonsai { EmblemTree }

pub view FirstSteps(is_owner: Bool) {
  <div class="portrait">
    <EmblemTree/>
    <div class="stack">
      <h2>"No trees yet"</h2>
      if is_owner {
        <ol>
          <li>
            <a href="/jobs">"Define your jobs"</a>
            ", with the months that suit each and the rest that it needs."
          </li>
          <li>"Add your trees, and record the last work on each."</li>
          <li><a href="/people">"Invite"</a> " your family and your teacher."</li>
        </ol>
        <p class="muted">
          "Or look around first with six sample trees, which you can archive afterward."
        </p>
        <div>
          <button on.click={await Server.samples.add_sample_trees()}>"Add the sample trees"</button>
        </div>
      } else {
        <p>"They'll appear here when the owner adds them."</p>
      }
    </div>
  </div>
}
