// Whether the page shows the map or the driver's sheet.
import ./hand
import ./typing

pub table Screen | label: Str {
  map            | "Map"
  sheet          | "Driver's sheet"
}

pub var current = Screen.map

pub fn show(screen: Screen) {
  hand.cancel()
  @current = screen
}

// The browser's own Print command gets the sheet too.
task show_sheet_to_print {
  loop {
    await Window.wait_for(["beforeprint"])
    typing.finish()
    await next_draw()
    show(:sheet)
  }
}
