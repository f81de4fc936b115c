// A board that sorts fabric rolls into shade bands, and says which orders each band can fill.
import widgets/shortcuts { Command }
import widgets/toasts
import widgets/tooltips
import ./desk
import ./views/paste_dialog { PasteDialog }
import ./views/refusal { RefusalNotice }
import ./views/roll_dialog { RollDialog }
import ./views/screens { ChosenScreen }
import ./views/toolbar { Toolbar }
import ./views/top_bar { TopBar }
import ./views/welcome { SampleHint }

type Shortcut = undo | redo

const commands: List<Command<Shortcut>> = [
  Command { id: :undo, label: "Undo", keys: "mod+z" },
  Command { id: :redo, label: "Redo", keys: "mod+shift+z" },
]

view Page() {
  var listener = shortcuts.Listener()

  fn run(shortcut: Shortcut) {
    match shortcut {
      :undo => desk.undo()
      :redo => desk.redo()
    }
  }

  <div
    class="page"
    on.paste={
      if not event.in_text_field and not event.text.is_blank() {
        event.prevent_default()
        paste_dialog.open_with(event.text)
      }
    }
    on.keydown={if @listener.press(event, commands) is some(shortcut) { run(shortcut) }}
  >
    <TopBar/>
    <main>
      if desk.is_save_unreadable {
        <p class="alert warning" role="alert">
          "The saved board couldn't be read, so this is the sample."
        </p>
      }
      if desk.is_sample { <SampleHint/> }
      <Toolbar/>
      <ChosenScreen/>
    </main>
    <PasteDialog/>
    <RollDialog/>
    <RefusalNotice/>
    <toasts.ToastList/>
    <tooltips.Tooltips/>
  </div>
}
