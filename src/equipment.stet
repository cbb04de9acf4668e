// How many burners, oven shelves and pans a kitchen has, how many it may have, and what they cost.
import ./recipes { Dollars, Resource }
import ./schedule { Unit }

// A kind of equipment.
pub type Gear = Resource where not it.is_cook()

pub const all_gear: List<Gear> = [:front, :back, :oven, :skillet, :pot, :tray]

pub type Burner = Gear where it is :front | :back

pub fn other_burner(kind: Burner) -> Burner {
  if kind is :front { :back } else { :front }
}

pub table price(kind: Gear) -> Dollars {
  :front or :back => 400
  :oven           => 300
  else            => 60
}

// The front and back burners count together.
pub table most(kind: Gear) -> Size {
  :front or :back => 6
  :oven           => 4
  else            => 5
}

pub data Equipment { front: Size, back: Size, oven: Size, skillet: Size, pot: Size, tray: Size }

pub const usual_equipment = Equipment { front: 2, back: 2, oven: 2, skillet: 3, pot: 3, tray: 3 }

pub fn Equipment.count(self, kind: Resource) -> Size {
  match kind {
    :stove | :counter => 0
    :front => @front
    :back => @back
    :oven => @oven
    :skillet => @skillet
    :pot => @pot
    :tray => @tray
  }
}

pub fn Equipment.with_count(self, kind: Gear, count: Size) -> Equipment {
  match kind {
    :stove | :counter => panic("a cook isn't equipment")
    :front => Equipment { ..self, front: count }
    :back => Equipment { ..self, back: count }
    :oven => Equipment { ..self, oven: count }
    :skillet => Equipment { ..self, skillet: count }
    :pot => Equipment { ..self, pot: count }
    :tray => Equipment { ..self, tray: count }
  }
}

pub fn Equipment.with_more(self, kind: Gear, more: Int) -> Equipment {
  @with_count(kind, @count(kind) + more)
}

pub fn Equipment.after_trading(self, given: Burner) -> Equipment {
  @with_more(given, -1).with_more(other_burner(given), 1)
}

pub fn Equipment.has_room_for(self, kind: Gear) -> Bool {
  (if kind is :front | :back { @front + @back } else { @count(kind) }) < most(kind)
}

pub spec fn Equipment.is_within_limits(self) -> Bool {
  @front >= 1
    and @back >= 1
    and @front + @back <= 6
    and 1 <= @oven <= 4
    and 1 <= @skillet <= 5
    and 1 <= @pot <= 5
    and 1 <= @tray <= 5
}

// The pieces of each kind are numbered from 1, with no gaps.
pub fn Equipment.has(self, unit: Unit) -> Bool {
  unit.gear is some(kind) and unit.number <= @count(kind)
}
