// The people whom most scenes need.
import server/scenarios { TestClient }
import ./people { invited }

pub fn writer(name: Str = "wendy") -> TestClient { invited(name, :writer).0 }
pub fn engineer(name: Str = "eric") -> TestClient { invited(name, :engineer).0 }
