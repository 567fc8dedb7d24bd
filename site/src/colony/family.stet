// A queen and her workers. The families are kin, but each begins in a burrow of its own.
import shading { Vec2 }
import ../rules/hex { Cell }

pub data Family { nest: List<Cell>, center: Vec2 }
