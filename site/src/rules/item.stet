// One piece of equipment: what the records say about it, and what the mechanic saw.
import ./history { History }
import ./load { Arm, Load, Weight }

// An inspection records what was seen, and not whether that agreed with the records. So if the
// missing entry turns up later, the item stops being a discrepancy and isn't counted twice.
pub type Sighting = unchecked | present | absent

pub data Figures { weight: Weight, arm: Arm }

pub data Item {
  key id: Int,
  name: Text,
  weight: Weight,
  arm: Arm,
  history: History,
  sighting: Sighting = :unchecked,
  note: Text = "",
  // This is none while the item has the figures that it was first listed with.
  first_listed: Figures? = none,
}

pub fn Item.figures(self) -> Figures { Figures { weight: @weight, arm: @arm } }

pub fn Item.first_figures(self) -> Figures { @first_listed else @figures() }

pub fn Item.is_changed(self) -> Bool { @first_figures() != @figures() }

// What the aircraft gains when the item goes in, or when it comes out.
pub fn Item.effect(self, is_installed: Bool) -> Load {
  Load.at(if is_installed { @weight } else { -@weight }, @arm)
}

// What has to be added to the records if they're wrong about this item.
pub fn Item.unlogged_change(self) -> Load {
  claim result.weight == if @history.is_aboard() { -@weight } else { @weight }
  claim result.moment.units == result.weight.units * @arm.units

  @effect(not @history.is_aboard())
}

// What would be seen if the records are right.
pub fn Item.expected_sighting(self) -> Sighting {
  if @history.is_aboard() { :present } else { :absent }
}

// What would be seen if they're wrong.
pub fn Item.contrary_sighting(self) -> Sighting {
  if @history.is_aboard() { :absent } else { :present }
}

pub fn Item.is_confirmed(self) -> Bool { @sighting == @contrary_sighting() }

pub fn Item.is_ruled_out(self) -> Bool { @sighting == @expected_sighting() }
