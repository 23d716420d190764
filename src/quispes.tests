// A scene that the tests of folders and of asking for another both start from.
import server/scenarios { TestClient }
import ../share/details { Details }
import ./requests
import ./village {
  ask, change_paper, file_paper, from_folder, head_teacher, paper, plan_trip, set_papers,
  with_parent,
}

// Rosa is a parent in the Quispe family, whose folder has "Mother's ID", valid from the 1st to the
// 12th. Both of Killa's requests list that. Her certificate goes on the 5th. Her transfer also
// needs a letter that isn't ready until the 8th, so it reads "Renew: Mother's ID".
pub data Quispes {
  teacher: TestClient,
  rosa: TestClient,
  quispe: Text,
  mothers_id: Text,
  certificate: Text,
  transfer: Text,
  trips: List<Text>,  // on the 5th, the 18th and the 30th
}

pub fn set_up() -> Quispes {
  teacher = head_teacher()
  trips: List<Text> = [5, 18, 30].map(day => plan_trip(teacher, day))
  quispe = with_parent(teacher, "Quispe", "rosa")
  mothers_id = file_paper(teacher, quispe.id, "Mother's ID", [(1, 12)])
  certificate = ask(teacher, quispe.id, "Killa", :study_certificate)
  transfer = teacher.send(Server.requests.ask(quispe.id, moving("Killa")))
  set_papers(teacher, certificate, [from_folder(mothers_id)])
  set_papers(teacher, transfer, [from_folder(mothers_id), paper("Letter", 8, 28)])
  Quispes {
    teacher,
    rosa: quispe.parent,
    quispe: quispe.id,
    mothers_id,
    certificate,
    transfer,
    trips,
  }
}

pub fn moving(child: Str) -> Details {
  Details { child, kind: :transfer, reason: "Moving to Puno" }
}

// Gives "Mother's ID" these versions.
pub fn Quispes.set_versions(self, spans: [(Int?, Int?)]) {
  change_paper(@teacher, @quispe, @mothers_id, "Mother's ID", spans)
}

pub fn Quispes.renew(self) { @set_versions([(1, 12), (14, none)]) }
