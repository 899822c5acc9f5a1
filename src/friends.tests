// The people that the scenes are about.
import server/scenarios { TestClient }
import ./account { joined }
import ./membership
import ./workshops

// Ann hosts The Shed, and Bo joined it before Cy.
pub data Friends { id: Text, code: Text, ann: TestClient, bo: TestClient, cy: TestClient }

pub fn gather() -> Friends {
  (ann, bo, cy) = (joined("Ann"), joined("Bo"), joined("Cy"))
  id = ann.send(Server.workshops.open("The Shed"))
  code = ann.send(Server.workshops.details(id)).code
  _ = bo.send(Server.membership.join(code))
  _ = cy.send(Server.membership.join(code))
  Friends { id, code, ann, bo, cy }
}

pub fn Friends.address(self) -> Text { "/workshops/{@id}" }

// Has someone new join The Shed.
pub fn Friends.welcome(self, name: Str) -> TestClient {
  newcomer = joined(name)
  _ = newcomer.send(Server.membership.join(@code))
  newcomer
}

pub fn Friends.names(self) -> List<Text> {
  @bo.send(Server.workshops.details(@id)).toolmakers.map(toolmaker => toolmaker.name)
}
