// How the page puts things.
import ./plan { Refusal }
import ./route { Direction, Drive }

pub fn pallets(count: Int) -> Text { count.with_noun("pallet", "pallets") }
pub fn hives(count: Int) -> Text { count.with_noun("hive", "hives") }
pub fn trees(count: Int) -> Text { count.with_noun("tree", "trees") }
pub fn km_of_track(meters: F64) -> Text { "{(meters / 1000.0).to_fixed(1)} km of track" }

pub fn reason(refusal: Refusal) -> Text {
  match refusal {
    :blocked(:in_buffer) => "That's inside a house's buffer."
    :blocked(:on_track) => "A pallet there would block a track."
    :blocked(:no_track) => "A drop has to be beside a track."
    :blocked(:no_gate) => "That track doesn't connect to a gate."
    :blocked(:no_unlocked_gate) => "That track doesn't connect to an unlocked gate."
    :too_few_aboard => "The truck is empty."
    :no_such_drop => "That drop has gone."
    :already_placed(placed) => "The load can't be less than the {pallets(placed)} on the map."
    :would_lock_out(count) =>
      "That would leave {pallets(count)} with no way in. Add or unlock another gate first."
  }
}

pub fn directions(drive: Drive) -> Text {
  parts = drive.directions.filter_map(part => direction(part))
  if parts.is_empty() { "Stay where you are" } else { parts.join(" → ") }
}

fn direction(part: Direction) -> Text? {
  match part {
    :enter(gate) => "In at {gate}"
    :leave(gate) => "Out at {gate}"
    :follow(_, _, _, _) if part.is_hop() => none
    :follow(track, bearing, meters, fork) => {
      way = "{track} {meters.to_fixed(0)} m {bearing.name}"
      if fork is some(side) { "{way} ({side.name} fork)" } else { way }
    }
  }
}

// A, B and so on to Z, and then AA.
pub fn letter(index: Int) -> Text {
  last = "{Char(u8(65 + index % 26))}"
  if index < 26 { last } else { letter(index / 26 - 1) + last }
}

expect [0, 25, 26, 52].map(index => letter(index)) == ["A", "Z", "AA", "BA"]
