// The page's name, and the commands that act on the whole design.
import icons { Icon }
import widgets/menus { Menu, MenuItem }
import ../rules/presets { Preset }
import ../state/sharing
import ../state/studio

pub view TopBar() {
  <header>
    <img src="/icon.svg" alt="" width="26" height="26"/>
    <h1>"Fluid Type Scale"</h1>
    <p>"Paste your article anywhere, then drag the ruler to find the widths where it fails."</p>
    <button
      class="ghost icon end"
      aria-label="Undo"
      data-tip="Undo"
      disabled={not studio.can_undo}
      on.click={studio.undo_change()}
    >
      <Icon name={icons.undo_2}/>
    </button>
    <button
      class="ghost icon"
      aria-label="Redo"
      data-tip="Redo"
      disabled={not studio.can_redo}
      on.click={studio.redo_change()}
    >
      <Icon name={icons.redo_2}/>
    </button>
    <Menu class="ghost">
      view label() { "Presets" <Icon name={icons.chevron_down}/> }
      for preset in Preset.all {
        <MenuItem on.click={studio.change_to(preset.design())}>{preset.label}</MenuItem>
      }
    </Menu>
    <button
      data-tip="The link has your design, and not your article"
      on.click={sharing.copy_link()}
    >
      <Icon name={icons.link}/>"Copy link"
    </button>
  </header>
}
