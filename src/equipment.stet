// How many burners, oven shelves and pans a kitchen has.
import ./recipes { Resource }
import ./schedule { Unit }

pub data Equipment { front: Size, back: Size, oven: Size, skillet: Size, pot: Size, tray: Size }

pub const usual_equipment = Equipment { front: 2, back: 2, oven: 2, skillet: 3, pot: 3, tray: 3 }

pub fn Equipment.count(self, kind: Resource) -> Size {
  match kind {
    :stove | :counter => 0
    :front => @front
    :back => @back
    :oven => @oven
    :skillet => @skillet
    :pot => @pot
    :tray => @tray
  }
}

// The pieces of each kind are numbered from 1, with no gaps.
pub fn Equipment.has(self, unit: Unit) -> Bool {
  unit.gear is some(kind) and unit.number <= @count(kind)
}
