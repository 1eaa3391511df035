// Lays out the settings, the ruler and what's under it. A window that has no room for panes shows
// the side panels as tabs.
import extra/panes { Pane, Panes }
import widgets/tabs
import ../rules/diagnosis { Diagnosis }
import ../state/viewport
import ./article_editor { ArticleEditor }
import ./article_page
import ./findings_panel { FindingsPanel }
import ./preview { Preview }
import ./ruler { Ruler }
import ./rules_view { RulesView }
import ./settings_panel { SettingsPanel }
import ./table_view { TableView }
import ./width_bar { WidthBar }

table Tab  | label: Str | is_side_panel: Bool {
  preview  | "Preview"  | false
  article  | "Article"  | false
  sizes    | "Table"    | false
  rules    | "CSS"      | false
  settings | "Settings" | true
  findings | "Findings" | true
}

const room_for_panes = 1100

const layout = [
  Pane { label: "Settings pane", size: 308, least: 296, most: 480, collapses: true },
  Pane { label: "Preview pane", least: 480 },
  Pane { label: "Findings pane", size: 284, least: 240, most: 480, collapses: true },
]

var has_panes = Window.size().0 >= room_for_panes
var chosen_tab = Tab.preview

task follow_window {
  loop {
    await Window.wait_for(["resize"])
    @has_panes = Window.size().0 >= room_for_panes
  }
}

action preview_at(found: Diagnosis) {
  restart if running

  viewport.show(found.worst)
  @chosen_tab = :preview
  block = found.block else return
  await next_draw()
  Window.scroll_to(article_page.block_id(block))
}

pub fn show_preview() { @chosen_tab = :preview }

pub view Workspace() {
  if @has_panes {
    <Panes panes={layout}>
      view pane(index) {
        match index {
          0 => <SettingsPanel/>
          1 => <Bench/>
          else => <FindingsPanel on.visit={preview_at(value)}/>
        }
      }
    </Panes>
  } else {
    <Bench/>
  }
}

view Bench() {
  live offered = Tab.all.filter(tab => not (@has_panes and tab.is_side_panel))
  live shown = if @offered.has(@chosen_tab) { @chosen_tab } else { Tab.preview }

  <main>
    <WidthBar/>
    <Ruler/>
    <tabs.Tabs
      id="bench"
      class="tabs"
      aria-label="Views"
      items={@offered}
      selected={@shown}
      on.select={@chosen_tab = value}
    >
      view label(tab) { {tab.label} }
    </tabs.Tabs>
    <tabs.Panel id="bench" class="tab-panel">
      match @shown {
        :preview => <Preview/>
        :article => <ArticleEditor/>
        :sizes => <TableView/>
        :rules => <RulesView/>
        :settings => <SettingsPanel/>
        :findings => <FindingsPanel on.visit={preview_at(value)}/>
      }
    </tabs.Panel>
  </main>
}
