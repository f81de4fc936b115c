// The page's title, and the commands that apply to all of it.
import icons { Icon }
import ../desk
import ./paste_dialog
import ./screens { ScreenTabs }

pub view TopBar() {
  <header>
    <h1><img src="/favicon.svg" alt=""/>"Fabric Shade Bands"</h1>
    <nav><ScreenTabs/></nav>
    <button
      class="ghost icon"
      aria-label="Undo"
      data-tip="Undo"
      disabled={not desk.can_undo}
      on.click={desk.undo()}
    >
      <Icon name={icons.undo_2}/>
    </button>
    <button
      class="ghost icon"
      aria-label="Redo"
      data-tip="Redo"
      disabled={not desk.can_redo}
      on.click={desk.redo()}
    >
      <Icon name={icons.redo_2}/>
    </button>
    <button class="primary" aria-label="Paste rolls" on.click={paste_dialog.open()}>
      <Icon name={icons.clipboard_paste}/>
      <span class="wide-only">"Paste rolls"</span>
    </button>
  </header>
}
