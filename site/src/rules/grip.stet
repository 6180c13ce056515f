// What's holding a stick back, or holding a pot up. Only the same thing can let it go.
pub type Grip = pointer(id: Int) | key
