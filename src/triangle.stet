// Three holes, and the flat slope of ice that's estimated between them.
must only panic explicitly

import ./geometry { turn }
import ./survey { Hole }

// The corners go counterclockwise.
pub data Triangle { a: Hole, b: Hole, c: Hole } where turn(a.at, b.at, c.at) > 0
