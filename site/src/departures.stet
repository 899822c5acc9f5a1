// The ways that someone stops being a member, or the host.
import icons { Icon }
import router
import widgets/dialog
import widgets/menus
import ../../share/limits { takeover_days }
import ../../src/departures
import ../../src/workshops { Details, Toolmaker }

// What the host can do about someone else.
pub view MemberMenu(workshop_id: Text, member: Toolmaker) {
  action hand_over() {
    skip if running

    detail = "They'll start the bars from now on, and you'll stay as a player."
    if await dialog.confirm("Make {member.name} the host?", detail: detail, accept: "Hand over") {
      await Server.departures.hand_over(workshop_id, member.id)
    }
  }

  action remove() {
    skip if running

    is_sure = member.is_apprentice
      or await dialog.confirm(
        "Remove {member.name}?",
        detail: "The invitation code will change, so they'll need the new one to come back.",
        accept: "Remove {member.name}",
        is_destructive: true,
      )

    if is_sure { await Server.departures.remove(workshop_id, member.id) }
  }

  <menus.Menu class="ghost icon small" aria-label="Options for {member.name}">
    view label() { <Icon name={icons.ellipsis}/> }
    if not member.is_apprentice {
      <menus.MenuItem on.click={hand_over()}>"Make host"</menus.MenuItem>
    }
    <menus.MenuItem on.click={remove()}>"Remove"</menus.MenuItem>
  </menus.Menu>
}

// This doesn't ask first, since the old host can take the job back.
pub view TakeoverOffer(workshop_id: Text) {
  <div class="card row">
    <p class="muted">"Nobody has played here for {takeover_days} days."</p>
    <button class="end" on.click={await Server.departures.take_over(workshop_id)}>
      <Icon name={icons.crown}/>
      "Take over as host"
    </button>
  </div>
}

pub view LeaveButton(workshop: Details) {
  live is_last = workshop.toolmakers.count(it => not it.is_apprentice) == 1
  live detail = if @is_last {
    "You're the last one here, so it will be deleted with all of its bars and contests."
  } else {
    "Your points stay in the standings. If the others all leave too, it will be deleted."
  }

  <button
    class="ghost small"
    on.click={
      if await dialog.confirm(
        "Leave {workshop.name}?",
        detail: @detail,
        accept: "Leave",
        is_destructive: true,
      ) {
        await Server.departures.leave(workshop.id)
        router.replace("/")
      }
    }
  >
    <Icon name={icons.log_out}/>
    "Leave workshop"
  </button>
}
