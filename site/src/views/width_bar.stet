// The ways to choose a screen width, apart from the ruler.
import icons { Icon }
import ../rules/design { Width }
import ../state/viewport

table Device | label: Str | width: Width {
  phone      | "Phone"    | 360
  tablet     | "Tablet"   | 768
  laptop     | "Laptop"   | 1280
  desktop    | "Desktop"  | 1920
}

pub view WidthBar() {
  <div class="width-bar">
    <div class="width">
      <input
        aria-label="Screen width in pixels"
        inputmode="numeric"
        value={Int(viewport.width)}
        on.focus={viewport.sweep.stop()}
        on.change={viewport.show(value)}
      />
      <span class="muted">"px"</span>
    </div>
    <button class="small" on.click={viewport.toggle_sweep()}>
      if viewport.sweep.running {
        <Icon name={icons.square}/>"Stop"
      } else {
        <Icon name={icons.play}/>"Sweep"
      }
    </button>
    <div class="segmented" role="group" aria-label="Devices">
      for device in Device.all {
        <button
          class="small"
          aria-label={device.label}
          aria-pressed={viewport.width == device.width}
          data-tip="{device.label}, {device.width} px"
          on.click={viewport.show(device.width)}
        >
          match device {
            :phone => <Icon name={icons.smartphone}/>
            :tablet => <Icon name={icons.tablet}/>
            :laptop => <Icon name={icons.laptop}/>
            :desktop => <Icon name={icons.monitor}/>
          }
        </button>
      }
    </div>
  </div>
}
