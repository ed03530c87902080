// The people in most scenes. Olive runs the office, Tess teaches, and Dana and Sam look after Maya.
import server/scenarios { TestClient }
import ./children
import ./guardians { Contact }
import ./people { invited }

pub data Cast {
  office: TestClient,
  teacher: TestClient,
  dana: TestClient,
  sam: TestClient,
  teacher_id: Text,
  dana_id: Text,
  sam_id: Text,
  maya: Text,
}

pub fn Cast.new() -> Cast {
  ((office, _), (teacher, teacher_id)) = (invited("Olive", :office), invited("Tess", :teacher))
  ((dana, dana_id), (sam, sam_id)) = (invited("Dana"), invited("Sam"))
  maya = office.send(Server.children.add("Maya", "Owls"))
  office.send(Server.guardians.add(maya, dana_id, Contact { relation: "Mom", phone: "555-0101" }))
  office.send(Server.guardians.add(maya, sam_id, Contact { relation: "Dad", phone: "555-0102" }))
  Cast { office, teacher, dana, sam, teacher_id, dana_id, sam_id, maya }
}
