import widgets/tooltips { Tooltips }
import ./views/preview { Preview }
import ./views/ruler { Ruler }
import ./views/width_bar { WidthBar }
import ./state/fonts { CanvasFonts, Fonts }

with Fonts = CanvasFonts {}

view Page() {
  <div class="app">
    <header class="top-bar"><h1>"Fluid Type Scale"</h1></header>
    <main>
      <WidthBar/>
      <Ruler/>
      <Preview/>
    </main>
    <Tooltips/>
  </div>
}
