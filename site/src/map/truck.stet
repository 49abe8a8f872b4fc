// The truck from the side, with a place on its deck for each pallet of the load.
const deck_front = 72.0
const deck_top = 76.0
const deck_length = 222.0
const headroom = 73.0
const largest_pallet = 30.0

// What a place on the deck shows.
pub type Berth = vacant | hives | numbered(Int)

// The berths fill from the bottom up and from the cab back, so the last is the first to come off.
pub view Truck(berths: List<Berth>, label: Str) {
  live layers = (F64(berths.size) / 3.0).sqrt().ceil().to_int_clamped(1, 99)
  live stacks = max(berths.size.ceil_div(@layers), 1)
  live width = min(deck_length / F64(@stacks), largest_pallet)
  live height = min(headroom / F64(@layers), @width)

  <svg viewBox="0 0 300 108" role="img" aria-label={label}>
    <path class="ground" d="M0 105.5H300"/>
    <path d="M20 82H286V88H20ZM67 76H296V82H67ZM67 22H70V76H67ZM92 85h32v11H92Z"/>
    <path class="cab" d="M6 90V66L10 62L18 36Q19 32 24 32H60Q63 32 63 35V90Z"/>
    <path d="M16 60L23 38H46V60Z"/>
    <path class="ground" d="M51 36V78M40 66h6M6 71h5v6H6M3 84h9v7H3Z"/>
    for axle in [36, 218, 248] {
      <circle class="tire" cx={axle} cy="92" r="13"/>
      <circle cx={axle} cy="92" r="7"/>
      <circle cx={axle} cy="92" r="2"/>
    }
    for i, berth in berths key i {
      x = deck_front + F64(i / @layers) * @width
      y = deck_top - F64(i % @layers + 1) * @height
      <g transform="translate({x} {y}) scale({@width / 28.0} {@height / 24.0})">
        <Cargo berth={berth}/>
      </g>
    }
  </svg>
}

view Cargo(berth: Berth) {
  match berth {
    :vacant => <path class="vacant" d="M2 2H26V22H2Z"/>
    :hives => {
      <path class="hives" d="M2.5 4h11v17h-11ZM14.5 4h11v17h-11ZM2.5 12h11m1 0h11M6 18.5h4m8 0h4"/>
      <path d="M1.5 1.5h25V4h-25ZM1.5 21h25v2.5h-25Z"/>
    }
    :numbered(stop) => {
      <path d="M2.5 1.5h23V21h-23ZM1.5 21h25v2.5h-25Z"/>
      <text class="berth-number" x="14" y="16">"{stop}"</text>
    }
  }
}
