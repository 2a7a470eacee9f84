// The job and the people that most scenes start with.
import calls { Edit, Seen }
import time
import server/scenarios { TestClient }
import ../share/points { Point }
import ./account { signed_in }
import ./book { FieldNotes }
import ./job { Kind, Road }
import ./people { invited }
import ./sorting { run }

// Rita is Ridge Grading's foreman, and Abe is Apex Curb's. `slope` and `curb` are kinds' ids.
pub data Cast {
  manager: TestClient,
  chief: TestClient,
  rita: TestClient,
  abe: TestClient,
  slope: Text,
  curb: Text,
}

// The road has points 100 to 300, and is on Rev A. A slope stake costs $20 and a curb stake $12.50.
pub fn Cast.new() -> Cast {
  manager = signed_in("admin")
  _ = manager.send(Server.job.set_road(Edit.of(none, some(Road {
    name: "Route 9 widening",
    run: run(100, 300),
  }))))

  manager.send(Server.job.issue_revision(Seen.of(0), "Rev A", "Issued for construction"))
  Cast {
    chief: invited("Cleo", :crew_chief).0,
    rita: invited("Rita", firm: "Ridge Grading").0,
    abe: invited("Abe", firm: "Apex Curb").0,
    slope: manager.send(Server.job.add_kind(Kind { name: "Slope", price: 20 })),
    curb: manager.send(Server.job.add_kind(Kind { name: "Curb", price: 12.50 })),
    manager,
  }
}

// A scene starts on March 1.
pub fn march(day: Int) -> time.Date { time.Date.of(2027, 3, day) else panic("not in March") }

pub fn notes(revision: Int = 1, set_on: time.Date = march(1)) -> FieldNotes {
  FieldNotes { revision, set_on, note: "" }
}

pub fn Cast.issue_rev_b(self) {
  @manager.send(Server.job.issue_revision(Seen.of(1), "Rev B", "Ditch moved out two feet"))
}

// Has the chief record slope stakes that nobody asked for.
pub fn Cast.preset(self, first: Point, last: Point, revision: Int = 1) {
  @chief.send(Server.book.add(@slope, run(first, last), notes(revision)))
}
