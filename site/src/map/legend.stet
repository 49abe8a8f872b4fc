// The key to the map.
import ../state/weather

pub view Legend() {
  <ul aria-label="Key">
    <li><span class="covered"></span>"Trees with bees"</li>
    <li><span class="far"></span>"Too far from any bees"</li>
    <li><span class="pile">"2"</span>"Pallets at a drop"</li>
    <li class.unused={weather.sky == :dry}>
      <span class="at-stake"></span>"Given up by moving to gravel"
    </li>
  </ul>
}
