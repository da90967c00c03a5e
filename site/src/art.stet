// The drawings of crops, beds and water. Each is a piece of some larger SVG, unless it's an icon.
import ./crops { Crop }
import ./grid { Cell }
import ./ground { Water }
import ./outline { corner_points, outline, to_middle_of }

// One plant, about 40 units high, drawn round the origin.
pub view Plant(crop: Crop) {
  match crop {
    :beans => <g transform="rotate(32)">
      <path class="line" d="M0 -16Q0 -22 -5 -20"/>
      <path class="dark" d="M0 -17C10 -12 10 11 -2 21C-8 10 -8 -10 0 -17Z"/>
      for y in [-7, 1, 9] { <circle class="pale" cx="0.6" cy={y} r="3.3"/> }
    </g>
    :wheat => <g>
      <path class="line" d="M0 20V-8"/>
      <path class="grain" d="M0 -8C-5 -12 -3 -17 0 -21C3 -17 5 -12 0 -8Z"/>
      for y in [-3, 5, 13] {
        <path
          class="grain"
          d="M0 {y}c-7 0 -10 -4 -10 -9c6 0 10 3 10 9c0 -6 4 -9 10 -9c0 5 -3 9 -10 9Z"
        />
      }
    </g>
    :roots => <g transform="rotate(24)">
      <path
        class="leaf"
        d="M0 -7C-8 -10 -10 -15 -9 -18C-5 -17 -3 -15 -2 -13C-3 -17 -2 -20 0 -22C2 -20 3 -17 2 -13C3 -15 5 -17 9 -18C10 -15 8 -10 0 -7Z"
      />
      <path class="grain" d="M0 -8C12 -8 7 6 0 21C-7 6 -12 -8 0 -8Z"/>
      <path class="line thin" d="M-6 0h5M5 5h-4M-3 10h3"/>
    </g>
    :clover => <g transform="translate(0 -1)">
      <path class="line" d="M0 0Q-1 13 5 19"/>
      for angle in [0, 115, -115] {
        <path
          class="leaflet"
          transform="rotate({angle})"
          d="M0 0C-15 -9 -7 -22 0 -15C7 -22 15 -9 0 0Z"
        />
      }
    </g>
  }
}

// A bed's soil, without its plants.
pub view BedShape(cells: [Cell]) {
  <path class="bed-edge" d={outline(cells, 2)}/>
  <path class="bed-top" d={outline(cells, 4)}/>
}

// The pegs and twine round a bed that can't be moved.
pub view Stakes(cells: [Cell]) {
  live pegs = corner_points(cells, 8)

  <polygon class="twine" points={@pegs.map(((x, y)) => "{x},{y}").join(" ")}/>
  for i, peg in @pegs key i { <circle class="peg" cx={peg.0} cy={peg.1} r="2.6"/> }
}

// A bed with a plant in each cell.
pub view PlantedBed(crop: Crop, cells: [Cell]) {
  <g class="crop-{crop.name}">
    <BedShape cells={cells}/>
    for i, cell in cells key i {
      <g transform={to_middle_of(cell)}><Plant crop={crop}/></g>
    }
  </g>
}

// The sign for a marsh or a flood, about 20 units across, drawn round the origin.
pub view WaterSign(water: Water) {
  match water {
    :marsh => <g>
      <circle class="sign" r="9"/>
      <path class="ripple" d="M-5 -2q2.5 -3 5 0t5 0M-5 3q2.5 -3 5 0t5 0"/>
    </g>
    :flood(year) => <g>
      <path class="sign" d="M0 -12C4 -6 8.5 -3 8.5 2A8.5 8 0 0 1 -8.5 2C-8.5 -3 -4 -6 0 -12Z"/>
      <text class="flood-year" y="5.5">"{year.number}"</text>
    </g>
  }
}

pub view WaterIcon(water: Water) {
  <svg class="icon-tile" viewBox="-12 -13 24 24" aria-hidden="true"><WaterSign water={water}/></svg>
}

pub view CropIcon(crop: Crop) {
  <svg class="icon-tile crop-{crop.name}" viewBox="-26 -26 52 52" role="img" aria-label={crop.name}>
    <rect class="bed-top" x="-26" y="-26" width="52" height="52" rx="12"/>
    <Plant crop={crop}/>
  </svg>
}
