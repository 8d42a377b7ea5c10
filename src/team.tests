// The people who act in the scenes.
import server/scenarios { TestClient }
import ./people { invited }

pub fn manager(name: Str = "Anouk") -> TestClient { invited(name, :manager).0 }
pub fn chief(name: Str = "Kees") -> TestClient { invited(name, :chief).0 }
