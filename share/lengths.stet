// Lengths of shelf, in metres, exact to the centimetre.
pub type Metres = Decimal(2)

// The upper limits catch a length that was typed in centimetres.
pub type ModelLength = Metres where 0 < it <= 50, "Enter a length from 0.01 to 50 metres."
pub type NeededLength = Metres where 0 < it <= 1_000, "Enter a length from 0.01 to 1,000 metres."

// The freed space that a returned hull holds now: what it took when it came back, and has taken or
// given back at corrections of its length. That may be nothing.
pub type TakenLength = Metres where 0 <= it
