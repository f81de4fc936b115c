// What a newcomer is told, over the sample or over an empty board.
import ../desk
import ./paste_dialog

pub view SampleHint() {
  <p class="hint">
    <strong>"This is a sample lot of indigo twill. "</strong>
    "Any two rolls in a band are close enough to sew together. Try dragging a card to another band, or "
    <button class="link" on.click={paste_dialog.open()}>"paste your own rolls"</button>
    "."
  </p>
}

pub view EmptyBoard() {
  <section class="welcome">
    <img src="/favicon.svg" alt=""/>
    <h2>"There are no rolls on the board"</h2>
    <p class="muted">
      "Copy each roll's length and its L*, a* and b* readings from a spreadsheet, and paste them anywhere on this page."
    </p>
    <div class="row">
      <button class="primary" on.click={paste_dialog.open()}>"Paste your rolls"</button>
      <button class="raised" on.click={desk.load_sample()}>"Try the sample"</button>
    </div>
  </section>
}
