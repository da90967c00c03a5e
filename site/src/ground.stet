// The ground under the plan, which stays where it is when the plan turns.
import ./crops { Wetness }
import ./grid { Cell, Year }

// A marsh is wet in every year, and a flood comes in just one.
pub type Water = marsh | flood(Year)

pub data Ground { water: Map<Cell, Water> = Map() }

pub fn Ground.wetness(self, cell: Cell, year: Year) -> Wetness {
  claim (result == :marshy) == (@water.get(cell) == Water.marsh)
  claim (result == :flooded) == (@water.get(cell) == Water.flood(year))

  match @water.get(cell) {
    some(:marsh) => :marshy
    some(:flood(flood_year)) if flood_year == year => :flooded
    else => :dry
  }
}

pub fn Ground.wet_in(self, year: Year) -> List<Cell> {
  claim every cell: Cell { result.has(cell) == (@wetness(cell, year) != :dry) }

  @water.keys().filter(cell => @wetness(cell, year) != :dry)
}

pub fn Ground.ever_wet(self) -> List<Cell> {
  claim every cell: Cell {
    result.has(cell) == any year: Year { @wetness(cell, year) != :dry }
  }

  @water.keys()
}
