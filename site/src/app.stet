import widgets/toasts { ToastList }
import widgets/tooltips { Tooltips }
import ./state/fonts { CanvasFonts, Fonts }
import ./views/workspace { Workspace }

with Fonts = CanvasFonts {}

view Page() {
  <div class="app" on.paste={workspace.preview_paste(event)}>
    <header class="top-bar"><h1>"Fluid Type Scale"</h1></header>
    <Workspace/>
    <ToastList/>
    <Tooltips/>
  </div>
}
