// The table of stops, for the delivery or for one trip of the pickup.
import fields
import extra/data_table { Width }
import ../rules/delivery { Delivery }
import ../rules/geometry { Point }
import ../rules/orchard { Block }
import ../rules/pickup { Trip }
import ../rules/plan { max_load }
import ../rules/route { Drive }
import ../rules/tally
import ../rules/words

// What a sheet is for, and how that heads its columns. A pickup needs room to say what it leaves.
pub table Job | place: Str       | pallets: Str | pallets_width: Width | aboard: Str {
  delivery    | "Drop for"       | "Set down"   | 52                   | "Left aboard"
  pickup      | "Block and side" | "Pick up"    | 108                  | "Aboard"
}

// `pallets` are set down or picked up at the stop, and `aboard` is what the truck then has.
pub data Line {
  stop: Int,
  drive: Text,
  place: Text,
  pallets: Int,
  aboard: Int,
  is_stranded: Bool = false,
  left_for_later: Int = 0,
}

pub Line is fields.Fields

pub fn delivery_lines(delivery: Delivery, blocks: [Block], stranded: [Point]) -> List<Line> {
  List.filled_by(delivery.stops.size, i => {
    stop = delivery.stops[i]
    Line {
      stop: i + 1,
      drive: words.directions(delivery.drives[i]),
      place: place(blocks, stop.at, delivery.drives[..i + 1]),
      pallets: stop.pallets,
      aboard: stop.left_aboard,
      is_stranded: stranded.has(stop.at),
    }
  })
}

pub fn trip_lines(trip: Trip, blocks: [Block], stops: [Point]) -> List<Line> {
  List.filled_by(trip.lifts.size, i => {
    lift = trip.lifts[i]
    Line {
      stop: lift.stop + 1,
      drive: words.directions(trip.drives[i]),
      place: place(blocks, stops[lift.stop], trip.drives[..i + 1]),
      pallets: lift.pallets,
      aboard: lift.aboard,
      left_for_later: lift.left_for_later,
    }
  })
}

fn place(blocks: [Block], drop: Point, drives_so_far: [Drive]) -> Text {
  block = tally.name_of_block_served(blocks, drop)
  side = route.side_after(drives_so_far, drop) else return block
  "{block}, on the {side.name}"
}

// No column can be sorted, since the count of what's aboard only makes sense in this order.
pub view Schedule(job: Job, lines: List<Line>, label: Str) {
  live columns = [
    data_table.column("stop", "Stop", sortable: false, width: 48),
    data_table.column("drive", "Drive", sortable: false),
    data_table.column("place", job.place, sortable: false, width: 144),
    data_table.column(
      "pallets",
      job.pallets,
      sortable: false,
      width: job.pallets_width,
      numeric: true,
    ),
    data_table.column("aboard", job.aboard, sortable: false, width: 64, numeric: true),
    data_table.column("done", "Done", sortable: false, width: 48, has_data: false),
  ]
  live table = data_table.table(lines, line => "{line.stop}", @columns, data_table.Query {
    page_size: max_load,
  })

  <data_table.Table
    table={@table}
    label={label}
    class="schedule"
    cards={false}
    empty="There are no stops yet. Set some pallets down on the map."
  >
    view cell(line, field) {
      match field {
        "stop" => <span class="balloon" class.wet={line.is_stranded}>"{line.stop}"</span>
        "pallets" => {
          "{line.pallets}"
          if line.left_for_later > 0 {
            <b class="later">"Leave {line.left_for_later} for later"</b>
          }
        }
        "aboard" => <b class="aboard">"{line.aboard}"</b>
        "done" => <span class="tick-box"></span>
        else => "{@table.cell_text(line, field)}"
      }
    }
  </data_table.Table>
}
