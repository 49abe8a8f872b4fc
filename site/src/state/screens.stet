// Whether the page shows the map or one of the driver's sheets.
import ./hand
import ./typing

pub table Screen | label: Str {
  map            | "Map"
  delivery       | "Driver's sheet"
  pickup         | "Pickup sheet"
}

pub var current = Screen.map

pub fn show(screen: Screen) {
  hand.cancel()
  @current = screen
}

// The browser's own Print command gets the sheet that's showing, or from the map the delivery's.
task show_sheet_to_print {
  loop {
    await Window.wait_for(["beforeprint"])
    typing.finish()
    await next_draw()
    if @current == :map { show(:delivery) }
  }
}
