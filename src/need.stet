// What's saved about a piece of new work that needs shelf space.
import time { Date }
import ../share/lengths { Metres, NeededLength }
import ./client { Name }

// Once the work has moved in, `reused` is how much of the freed space it took.
pub data Need { title: Name, length: NeededLength, due: Date, reused: Metres? = none }
