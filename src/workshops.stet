// Opening a workshop, finding your own, and seeing who is in one.
import server/backend { After, Now, Tx, User }
import ../share/colors { Color }
import ./access
import ./apprentice
import ./invitation_code
import ./labels
import ./state { State }
import ./workshop { Workshop }

pub type WorkshopName = workshop.WorkshopName

// `torch_holder` is the name of whoever's turn it is, if a bar is in play. `colors` are those of
// the latest bar.
pub data Listed {
  key id: Text,
  name: Text,
  members: List<Text>,
  colors: List<Color>,
  torch_holder: Text?,
  is_your_turn: Bool,
}

export query mine(user: User, db: State) -> List<Listed> {
  claim if succeeds {
    every id: Text {
      result.any(listed => listed.id == id) == access.is_member(db, user.id, id)
    }
  }

  access.memberships(db, user).map(me => {
    latest = access.latest_bar(db, me).map(((_, bar)) => copy bar)
    holder_id = latest?.torch_holder()
    names = labels.in_workshop(db, me.workshop_id)
    Listed {
      id: me.workshop_id,
      name: me.workshop.shown_name(),
      members: me.workshop.members.map(id => names.of(id)),
      colors: latest?.sections.map(section => section.color()) else [],
      torch_holder: holder_id.map(id => names.of(id)),
      is_your_turn: holder_id == me.id and latest?.bowed_out.has(me.id) == false,
    }
  })
}

pub data Toolmaker { key id: Text, name: Text, is_you: Bool, is_host: Bool, is_apprentice: Bool }

pub data Details {
  id: Text,
  name: Text,
  code: Text,
  toolmakers: List<Toolmaker>,
  you_host: Bool,
  may_take_over: Bool,
  bar_count: Int,
  contest_count: Int,
}

export query details(user: User, db: State, now: Now, id: Text) -> Details {
  claim succeeds == access.is_member(db, user.id, id)
  claim if succeeds {
    result.may_take_over
      == (access.may_take_over(db, user.id, id, now) and not access.hosts(db, user.id, id))
  }

  me = access.member(db, user, id)
  names = labels.in_workshop(db, id)
  toolmakers = me.workshop.members.map(member_id => Toolmaker {
    id: member_id,
    name: names.of(member_id),
    is_you: member_id == me.id,
    is_host: member_id == me.workshop.host_id,
    is_apprentice: apprentice.is_apprentice(member_id),
  })

  Details {
    id,
    name: me.workshop.shown_name(),
    code: me.workshop.code,
    toolmakers,
    you_host: me.is_host(),
    may_take_over: not me.is_host() and access.takeover_refusal(db, me, now) is none,
    bar_count: access.bar_count(db, me),
    contest_count: access.contest_count(db, me),
  }
}

// Returns the new workshop's id. A transaction can't draw a random code, so that comes first.
export mutation open(_user: User, name: WorkshopName) -> After<Opening, Text> {
  After(Opening { name, code: invitation_code.draw() })
}

pub data Opening { name: WorkshopName, code: Text }

pub Opening is backend.Change {
  fn save(self, user: User, edit db: State, edit tx: Tx) -> Text {
    access.check_may_enter_another(db, user)
    id = tx.new_id()
    db.workshops.insert(id, Workshop {
      name: @name,
      code: @code,
      host_id: user.id,
      members: [user.id],
    })

    id
  }
}
