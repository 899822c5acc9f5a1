// Who is in a workshop, and how to invite more.
import browser { window }
import icons { Icon }
import widgets/dialog
import widgets/toasts
import ../../share/limits { most_players }
import ../../src/membership
import ../../src/workshops { Details, Toolmaker }
import ./departures { MemberMenu }
import ./initials { Initials }

pub view Toolmakers(workshop: Details) {
  <section class="stack toolmakers">
    <h2>
      "Toolmakers " <small class="muted">"{workshop.toolmakers.size} of {most_players}"</small>
    </h2>
    <ul class="list">
      for toolmaker in workshop.toolmakers {
        <ToolmakerRow toolmaker={toolmaker}>
          if workshop.you_host and not toolmaker.is_you {
            <MemberMenu workshop_id={workshop.id} member={toolmaker}/>
          }
        </ToolmakerRow>
      }
    </ul>
    <Invitation code={workshop.code}/>
    if workshop.you_host {
      <div class="row">
        if workshop.toolmakers.size < most_players {
          <button on.click={await Server.membership.add_apprentice(workshop.id)}>
            <Icon name={icons.bot}/>
            "Add an apprentice"
          </button>
        }
        <ChangeCodeButton workshop_id={workshop.id}/>
      </div>
    }
  </section>
}

view ToolmakerRow(toolmaker: Toolmaker, children: view()) {
  <li>
    <Initials label={toolmaker.name}/>
    <div class="name">
      {toolmaker.name}
      if toolmaker.is_you { <span class="muted">" (you)"</span> }
    </div>
    if toolmaker.is_host { <span class="badge">"Host"</span> }
    if toolmaker.is_apprentice { <span class="badge">"Apprentice"</span> }
    children()
  </li>
}

view Invitation(code: Text) {
  <div class="row invitation">
    <p><small class="muted">"Invitation code"</small><code>{code}</code></p>
    <button class="end" on.click={await copy_link(code)}>
      <Icon name={icons.link}/>
      "Copy link"
    </button>
  </div>
}

view ChangeCodeButton(workshop_id: Text) {
  <button
    class="ghost"
    on.click={
      is_sure = await dialog.confirm(
        "Change the invitation code?",
        detail: "The old code and its link will stop working. Everyone who is here stays.",
        accept: "Change it",
      )

      if is_sure { await Server.membership.change_code(workshop_id) }
    }
  >
    <Icon name={icons.refresh_cw}/>
    "Change code"
  </button>
}

fn copy_link(code: Text) {
  if await Clipboard.write("{window.origin}/join/{code}") {
    toasts.show("The invitation link is ready to paste.", kind: :success)
  } else {
    toasts.show("The link couldn't be copied. Send your friends the code instead.", kind: :warning)
  }
}
