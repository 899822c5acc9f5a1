// The people that the scenes are about.
import server/scenarios { TestClient }
import ./account { joined }
import ./bar_views { BarView }
import ./bars
import ./membership
import ./workshops

// Ann hosts The Shed, and Bo joined it before Cy.
pub data Friends { id: Text, code: Text, ann: TestClient, bo: TestClient, cy: TestClient }

pub fn gather() -> Friends {
  (ann, bo, cy) = (joined("Ann"), joined("Bo"), joined("Cy"))
  id = ann.send(Server.workshops.open("The Shed"))
  code = ann.send(Server.workshops.details(id)).code
  _ = bo.send(Server.membership.join(code))
  _ = cy.send(Server.membership.join(code))
  Friends { id, code, ann, bo, cy }
}

pub fn Friends.address(self) -> Text { "/workshops/{@id}" }

// Has someone new join The Shed.
pub fn Friends.welcome(self, name: Str) -> TestClient {
  newcomer = joined(name)
  _ = newcomer.send(Server.membership.join(@code))
  newcomer
}

pub fn Friends.names(self) -> List<Text> {
  @bo.send(Server.workshops.details(@id)).toolmakers.map(toolmaker => toolmaker.name)
}

// On the first bar, Ann owns positions 0 and 3, Bo 1 and 4, and Cy 2 and 5.
pub fn at_first_bar() -> Friends {
  shed = gather()
  shed.ann.send(Server.bars.start(shed.id, 1))
  shed
}

pub fn Friends.seen_by(self, member: TestClient) -> BarView {
  member.send(Server.bar_views.latest(@id)) else panic("no bar has been started")
}
