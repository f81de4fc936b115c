// The page's title, and the commands that apply to all of it.
import icons { Icon }
import widgets/menus { Menu, MenuItem }
import widgets/toasts
import ../desk
import ../rules/sheets
import ./download { download }
import ./paste_dialog
import ./screens { ScreenTabs }

pub view TopBar() {
  <header>
    <h1><img src="/favicon.svg" alt=""/>"Fabric Shade Bands"</h1>
    <nav><ScreenTabs/></nav>
    <button
      class="ghost icon"
      aria-label="Undo"
      data-tip="Undo"
      disabled={not desk.can_undo}
      on.click={desk.undo()}
    >
      <Icon name={icons.undo_2}/>
    </button>
    <button
      class="ghost icon"
      aria-label="Redo"
      data-tip="Redo"
      disabled={not desk.can_redo}
      on.click={desk.redo()}
    >
      <Icon name={icons.redo_2}/>
    </button>
    <MoreMenu/>
    <button class="primary" aria-label="Paste rolls" on.click={paste_dialog.open()}>
      <Icon name={icons.clipboard_paste}/>
      <span class="wide-only">"Paste rolls"</span>
    </button>
  </header>
}

view MoreMenu() {
  <Menu class="ghost icon" aria-label="More">
    view label() { <Icon name={icons.ellipsis}/> }
    <MenuItem
      disabled={desk.rolls.is_empty()}
      on.click={download("shade-bands.csv", sheets.bands(desk.board))}
    >
      "Download the bands"
    </MenuItem>
    <MenuItem disabled={desk.outcomes.is_empty()} on.click={download_cuts()}>
      "Download the cutting list"
    </MenuItem>
    <hr/>
    <MenuItem on.click={desk.load_sample()}>"Load the sample"</MenuItem>
    <MenuItem
      disabled={desk.rolls.is_empty() and desk.outcomes.is_empty() and desk.cut_orders.is_empty()}
      on.click={desk.clear()}
    >
      "Clear everything"
    </MenuItem>
  </Menu>
}

// A download locks no order, so two lists can promise the same fabric.
fn download_cuts() {
  download("cutting-list.csv", sheets.cuts(desk.shown))
  toasts.show(
    "This cutting list replaces every earlier list, which mustn't be cut from.",
    kind: :warning,
    duration: 15s,
  )
}
