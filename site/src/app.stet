import widgets/dialog { ConfirmDialog }
import widgets/shortcuts { Command }
import widgets/toasts { ToastList }
import widgets/tooltips { Tooltips }
import ./state/fonts { CanvasFonts, Fonts }
import ./state/pasting
import ./state/studio
import ./views/top_bar { TopBar }
import ./views/workspace { Workspace }

with Fonts = CanvasFonts {}

type Shortcut = undo | redo

const commands = [
  Command { id: Shortcut.undo, label: "Undo", keys: "mod+z" },
  Command { id: Shortcut.redo, label: "Redo", keys: "mod+shift+z" },
]

var listener = shortcuts.Listener()

fn press(key: KeyEvent) {
  match @listener.press(key, commands) {
    some(:undo) => studio.undo_change()
    some(:redo) => studio.redo_change()
    none => {}
  }
}

fn paste(event: TextEvent) {
  if pasting.paste_as_article(event) { workspace.show_preview() }
}

view Page() {
  <div class="app" on.keydown={press(event)} on.paste={paste(event)}>
    <TopBar/>
    <Workspace/>
    <ConfirmDialog/>
    <ToastList/>
    <Tooltips/>
  </div>
}
