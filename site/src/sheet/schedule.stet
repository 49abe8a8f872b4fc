// The tables of stops, for the delivery and for each trip of the pickup.
import fields
import extra/data_table
import ../rules/delivery { Delivery }
import ../rules/geometry { Point, Side }
import ../rules/orchard { Block }
import ../rules/pickup { Trip }
import ../rules/plan { max_load }
import ../rules/route
import ../rules/tally
import ../rules/words

pub data Line {
  stop: Int,
  drive: Text,
  place: Text,
  set_down: Int,
  left_aboard: Int,
  is_stranded: Bool,
}

pub Line is fields.Fields

fn place(blocks: [Block], drop: Point, side: Side?) -> Text {
  block = tally.name_of_block_served(blocks, drop)
  if side is some(known) { "{block}, on the {known.name}" } else { block }
}

fn lines(delivery: Delivery, blocks: [Block], stranded: [Point]) -> List<Line> {
  List.filled_by(delivery.stops.size, i => {
    stop = delivery.stops[i]
    Line {
      stop: i + 1,
      drive: words.directions(delivery.drives[i]),
      place: place(blocks, stop.at, route.side_after(delivery.drives[..i + 1], stop.at)),
      set_down: stop.pallets,
      left_aboard: stop.left_aboard,
      is_stranded: stranded.has(stop.at),
    }
  })
}

// No column can be sorted, since the count of what's left aboard only makes sense in this order.
pub view Schedule(delivery: Delivery, blocks: List<Block>, stranded: List<Point>) {
  live columns = [
    data_table.column("stop", "Stop", sortable: false, width: 48),
    data_table.column("drive", "Drive", sortable: false),
    data_table.column("place", "Drop for", sortable: false, width: 144),
    data_table.column("set_down", "Set down", sortable: false, width: 52, numeric: true),
    data_table.column("left_aboard", "Left aboard", sortable: false, width: 64, numeric: true),
    data_table.column("done", "Done", sortable: false, width: 48, has_data: false),
  ]
  live table = data_table.table(
    lines(delivery, blocks, stranded),
    line => "{line.stop}",
    @columns,
    data_table.Query { page_size: max_load },
  )

  <data_table.Table
    table={@table}
    label="Stops"
    class="schedule"
    cards={false}
    empty="There are no stops yet. Set some pallets down on the map."
  >
    view cell(line, field) {
      match field {
        "stop" => <span class="balloon" class.wet={line.is_stranded}>"{line.stop}"</span>
        "left_aboard" => <b class="left-aboard">"{line.left_aboard}"</b>
        "done" => <span class="tick-box"></span>
        else => "{@table.cell_text(line, field)}"
      }
    }
  </data_table.Table>
}

pub data TripLine {
  stop: Int,
  drive: Text,
  place: Text,
  pick_up: Int,
  aboard: Int,
  left_for_later: Int,
}

pub TripLine is fields.Fields

fn trip_lines(trip: Trip, stops: [Point], blocks: [Block]) -> List<TripLine> {
  List.filled_by(trip.lifts.size, i => {
    lift = trip.lifts[i]
    drop = stops[lift.stop]
    TripLine {
      stop: lift.stop + 1,
      drive: words.directions(trip.drives[i]),
      place: place(blocks, drop, route.side_after(trip.drives[..i + 1], drop)),
      pick_up: lift.pallets,
      aboard: lift.aboard,
      left_for_later: lift.left_for_later,
    }
  })
}

pub view TripSchedule(trip: Trip, stops: List<Point>, blocks: List<Block>, label: Str) {
  live columns = [
    data_table.column("stop", "Stop", sortable: false, width: 48),
    data_table.column("drive", "Drive", sortable: false),
    data_table.column("place", "Block and side", sortable: false, width: 144),
    data_table.column("pick_up", "Pick up", sortable: false, width: 108, numeric: true),
    data_table.column("aboard", "Aboard", sortable: false, width: 64, numeric: true),
    data_table.column("done", "Done", sortable: false, width: 48, has_data: false),
  ]
  live table = data_table.table(
    trip_lines(trip, stops, blocks),
    line => "{line.stop}",
    @columns,
    data_table.Query { page_size: max_load },
  )

  <data_table.Table table={@table} label={label} class="schedule" cards={false}>
    view cell(line, field) {
      match field {
        "stop" => <span class="balloon">"{line.stop}"</span>
        "pick_up" => {
          "{line.pick_up}"
          if line.left_for_later > 0 {
            <b class="later">"Leave {line.left_for_later} for later"</b>
          }
        }
        "aboard" => <b class="aboard">"{line.aboard}"</b>
        "done" => <span class="tick-box"></span>
        else => "{@table.cell_text(line, field)}"
      }
    }
  </data_table.Table>
}
