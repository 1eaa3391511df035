import widgets/tooltips { Tooltips }
import ./views/preview { Preview }
import ./views/width_bar { WidthBar }

view Page() {
  <div class="app">
    <header class="top-bar"><h1>"Fluid Type Scale"</h1></header>
    <main>
      <WidthBar/>
      <Preview/>
    </main>
    <Tooltips/>
  </div>
}
