// The table of stops.
import fields
import extra/data_table
import ../rules/geometry { Point }
import ../rules/orchard { Block }
import ../rules/plan { max_load }
import ../rules/route { Route }
import ../rules/tally
import ../rules/words

pub data Line {
  stop: Int,
  drive: Text,
  place: Text,
  set_down: Int,
  left_aboard: Int,
  is_stranded: Bool,
}

pub Line is fields.Fields

fn lines(route: Route, blocks: [Block], stranded: [Point]) -> List<Line> {
  List.filled_by(route.stops.size, i => {
    stop = route.stops[i]
    block = tally.name_of_block_served(blocks, stop.at)
    Line {
      stop: i + 1,
      drive: words.directions(route.drives[i]),
      place: if route.side(i) is some(side) { "{block}, on the {side.name}" } else { block },
      set_down: stop.pallets,
      left_aboard: stop.left_aboard,
      is_stranded: stranded.has(stop.at),
    }
  })
}

// No column can be sorted, since the count of what's left aboard only makes sense in this order.
pub view Schedule(route: Route, blocks: List<Block>, stranded: List<Point>) {
  live columns = [
    data_table.column("stop", "Stop", sortable: false, width: 48),
    data_table.column("drive", "Drive", sortable: false),
    data_table.column("place", "Drop for", sortable: false, width: 144),
    data_table.column("set_down", "Set down", sortable: false, width: 52, numeric: true),
    data_table.column("left_aboard", "Left aboard", sortable: false, width: 64, numeric: true),
    data_table.column("done", "Done", sortable: false, width: 48, has_data: false),
  ]
  live table = data_table.table(
    lines(route, blocks, stranded),
    line => "{line.stop}",
    @columns,
    data_table.Query { page_size: max_load },
  )

  <data_table.Table
    table={@table}
    label="Stops"
    class="schedule"
    cards={false}
    empty="There are no stops yet. Set some pallets down on the map."
  >
    view cell(line, field) {
      match field {
        "stop" => <span class="balloon" class.wet={line.is_stranded}>"{line.stop}"</span>
        "left_aboard" => <b class="left-aboard">"{line.left_aboard}"</b>
        "done" => <span class="tick-box"></span>
        else => "{@table.cell_text(line, field)}"
      }
    }
  </data_table.Table>
}
