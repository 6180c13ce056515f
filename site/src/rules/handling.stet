// How the player handles the pots while stacking: choosing one, carrying it and setting it down.
// Pots go by their positions in the load.
import ./grip { Grip }
import ./kiln { Load, Spot }
import ./stacking { Fit }

// A pot that's off its shelf, and where its middle has been carried to.
pub data Carried { pot: Int, grip: Grip, spot: Spot }

// One pot is always chosen. It's on its shelf, or being carried, or has just been let go.
pub type Stacking = resting(pot: Int) | carrying(Carried) | let_go(pot: Int, outcome: Fit)

pub fn Stacking.chosen(self) -> Int {
  match self {
    :resting(pot) | :let_go(pot, _) => pot
    :carrying(carried) => carried.pot
  }
}

pub fn Stacking.carried(self) -> Carried? {
  if self is :carrying(carried) { carried } else { none }
}

// The numbers go round. No other pot can be chosen while one is carried.
pub fn Stacking.choose(edit self, load: Load, pot: Int) {
  if self is not :carrying(_) { self = :resting(pot.floor_mod(load.pots.size)) }
}

pub fn Stacking.lift(edit self, load: Load, grip: Grip) {
  if self is :carrying(_) { return }
  pot = @chosen()
  self = :carrying(Carried { pot, grip, spot: load.pots[pot].spot })
}

pub fn Stacking.carry(edit self, grip: Grip, spot: Spot) {
  if @carried()?.grip == grip { self = :carrying(Carried { pot: @chosen(), grip, spot }) }
}

pub fn Stacking.return_pot(edit self) {
  if self is :carrying(_) { self = :resting(@chosen()) }
}
