// The choreography that's checked.
import ./fraction { Fraction }
import ./route { Route }

pub data Dancer { name: Text, route: Route }
pub data Piece { spacing: Fraction, dancers: List<Dancer> }
