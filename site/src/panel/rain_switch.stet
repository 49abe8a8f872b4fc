// The one switch for the rain, which is beside the map and above the pickup sheet.
import ../state/weather

pub view RainSwitch() {
  <input
    id="rain"
    type="checkbox"
    role="switch"
    aria-label="Rain at pickup"
    checked={weather.sky == :rain}
    on.change={weather.toggle()}
  />
}
