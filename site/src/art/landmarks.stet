// What stands on the islands. Each is drawn upright, with its foot at the origin.
import ../rules/village { Landmark }

pub view Building(landmark: Landmark) {
  match landmark {
    :mill => <Mill/>
    :beacon => <Beacon/>
    :orchard => <Orchard/>
    :chapel => <Chapel/>
    :market => <Market/>
    :pond => <Pond/>
    :keep => <Keep/>
    :pines => <Pines/>
    :barn => <Barn/>
    :stones => <Stones/>
  }
}

view Shadow(radius: Int) {
  <ellipse class="shadow" cx={radius / 4} rx={radius} ry={radius / 3}/>
}

pub view Cottage() {
  <Shadow radius={58}/>
  <path class="wall" d="M -44 0 v -56 h 88 v 56 z"/>
  <path class="stone" d="M 16 -80 v -34 h 16 v 34 z"/>
  <path class="roof" d="M -56 -50 l 22 -48 h 68 l 22 48 z"/>
  <path class="wood" d="M -28 0 v -36 h 22 v 36 z"/>
  <path class="window" d="M 10 -38 h 20 v 20 h -20 z"/>
}

pub view Tree() {
  <Shadow radius={40}/>
  <path class="wood" d="M -8 0 v -50 h 16 v 50 z"/>
  <circle class="leaves" cy="-72" r="44"/>
  <circle class="leaves sunlit" cx="-11" cy="-82" r="27"/>
}

view Mill() {
  <Shadow radius={84}/>
  <path class="wall" d="M -62 0 l 20 -160 h 84 l 20 160 z"/>
  <path class="shade" d="M 24 0 l -6 -160 h 24 l 20 160 z"/>
  <path class="roof" d="M -52 -156 q 52 -100 104 0 z"/>
  <path class="wood" d="M -16 0 v -36 q 16 -24 32 0 v 36 z"/>
  <g transform="translate(0 -160)">
    <g class="sails">
      for quarter in 0..4 {
        <path
          class="sail"
          transform="rotate({20 + quarter * 90})"
          d="M 0 0 v -135 h 36 v 104 h -36"
        />
      }
      <circle class="wood" r="13"/>
    </g>
  </g>
}

view Beacon() {
  <Shadow radius={70}/>
  <circle class="glow" cy="-216" r="74"/>
  <path class="wall" d="M -50 0 l 18 -190 h 64 l 18 190 z"/>
  <path class="red" d="M -46 -40 l 4 -42 h 84 l 4 42 z M -38 -120 l 3 -40 h 70 l 3 40 z"/>
  <path class="shade" d="M 18 0 l -6 -190 h 20 l 18 190 z"/>
  <path class="lamp" d="M -24 -196 v -42 h 48 v 42 z"/>
  <path class="slate" d="M -44 -186 v -14 h 88 v 14 z M -36 -236 l 36 -36 l 36 36 z"/>
}

view Orchard() {
  for (x, y) in [(0, -52), (-72, 0), (72, 0)] key x {
    <g transform="translate({x} {y}) scale(1.2)">
      <Tree/>
      <path class="apples" d="M -20 -62 h 1 M 4 -94 h 1 M 22 -66 h 1 M -22 -90 h 1"/>
    </g>
  }
}

view Chapel() {
  <Shadow radius={104}/>
  <path class="wall" d="M -90 0 v -150 h 66 v 76 h 112 v 74 z"/>
  <path class="slate" d="M -100 -146 l 43 -110 l 43 110 z M -24 -70 v -54 h 94 l 30 54 z"/>
  <path class="wood" d="M -73 0 v -40 q 16 -26 32 0 v 40 z"/>
  <path class="window" d="M 0 -20 v -26 q 11 -18 22 0 v 26 z M 46 -20 v -26 q 11 -18 22 0 v 26 z"/>
  <circle class="lamp" cx="-57" cy="-108" r="15"/>
}

view Market() {
  <Shadow radius={110}/>
  <path class="wood" d="M -92 0 v -110 h 10 v 66 h 164 v -66 h 10 v 110 z"/>
  <path class="apples" d="M -60 -52 h 1 M -42 -52 h 1 M 30 -52 h 1 M 48 -52 h 1 M 66 -52 h 1"/>
  <path class="wall" d="M -112 -96 l 112 -92 l 112 92 z"/>
  <path class="red" d="M 0 -188 l -112 92 h 45 z M 0 -188 l -22 92 h 44 z M 0 -188 l 67 92 h 45 z"/>
  <path class="lamp" d="M -3 -186 v -52 l 46 14 l -40 14 v 24 z"/>
}

view Pond() {
  <ellipse class="water" cy="-46" rx="126" ry="74"/>
  <path class="reeds" d="M -112 -62 l -8 -58 M -98 -70 v -66 M -84 -84 l 8 -48 M 112 -40 l 8 -52"/>
  <path class="wall" d="M -14 -52 h 44 v -26 h 20 v 32 q -6 20 -32 20 q -26 0 -32 -26 z"/>
  <path class="lamp" d="M 50 -76 l 16 6 l -16 6 z"/>
}

view Keep() {
  <Shadow radius={92}/>
  <path class="wood" d="M -4 -160 v -96 h 8 v 96 z"/>
  <path class="red" d="M 4 -256 l 62 20 l -62 20 z"/>
  <path
    class="stone"
    d="M -70 0 v -130 h -10 v -54 h 36 v 22 h 26 v -22 h 36 v 22 h 26 v -22 h 36 v 54 h -10 v 130 z"
  />
  <path class="shade" d="M 44 0 v -184 h 36 v 54 h -10 v 130 z"/>
  <path class="wood" d="M -24 0 v -44 q 24 -34 48 0 v 44 z"/>
  <path class="window" d="M -38 -94 v -30 h 16 v 30 z M 14 -94 v -30 h 16 v 30 z"/>
}

view Pines() {
  for (x, y) in [(6, -50), (-70, -4), (66, 6)] key x {
    <g transform="translate({x} {y})">
      <Shadow radius={48}/>
      <path class="wood" d="M -9 0 v -30 h 18 v 30 z"/>
      <path
        class="needles"
        d="M -58 -24 l 34 -58 h -20 l 28 -50 h -14 l 30 -58 l 30 58 h -14 l 28 50 h -20 l 34 58 z"
      />
      <path class="shade" d="M 0 -190 l 30 58 h -14 l 28 50 h -20 l 34 58 h -50 z"/>
    </g>
  }
}

view Barn() {
  <Shadow radius={104}/>
  <path class="red" d="M -84 0 v -90 l 28 -52 l 56 -28 l 56 28 l 28 52 v 90 z"/>
  <path class="eaves" d="M -92 -82 l 34 -64 l 58 -28 l 58 28 l 34 64"/>
  <path class="trim" d="M -36 -4 v -68 h 72 v 68 z l 72 -68 m -72 0 l 72 68"/>
  <path class="window" d="M -14 -102 v -28 h 28 v 28 z"/>
}

view Stones() {
  <Shadow radius={116}/>
  <path
    class="stone"
    d="M -62 -14 l 6 -112 h 36 l 2 112 z M 20 -14 l 2 -112 h 36 l 6 112 z M -76 -120 l 6 -36 l 140 -4 l 6 40 z"
  />
  <path class="stone" d="M -126 8 l 8 -74 l 28 -8 l 8 82 z M 84 8 l 6 -66 l 28 4 l 8 62 z"/>
  <path class="shade" d="M -32 -14 v -106 h 12 l 2 106 z M 46 -14 v -106 h 12 l 6 106 z"/>
}
