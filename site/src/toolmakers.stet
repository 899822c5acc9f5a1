// Who is in a workshop, and how to invite more.
import browser { window }
import icons { Icon }
import widgets/toasts
import ../../share/limits { most_players }
import ../../src/membership
import ../../src/workshops { Details, Toolmaker }
import ./departures { MemberMenu }
import ./initials { Initials }

pub view Toolmakers(workshop: Details) {
  <section class="stack toolmakers">
    <h2>
      "Toolmakers " <small class="muted">"{workshop.toolmakers.size} of {most_players}"</small>
    </h2>
    <ul class="list">
      for toolmaker in workshop.toolmakers {
        <ToolmakerRow toolmaker={toolmaker}>
          if workshop.you_host and not toolmaker.is_you {
            <MemberMenu workshop_id={workshop.id} member={toolmaker}/>
          }
        </ToolmakerRow>
      }
    </ul>
    if workshop.toolmakers.size < most_players {
      <Invitation code={workshop.code}/>
      if workshop.you_host {
        <button on.click={await Server.membership.add_apprentice(workshop.id)}>
          <Icon name={icons.bot}/>
          "Add an apprentice"
        </button>
      }
    }
  </section>
}

view ToolmakerRow(toolmaker: Toolmaker, children: view()) {
  <li>
    <Initials label={toolmaker.name}/>
    <div class="name">
      {toolmaker.name}
      if toolmaker.is_you { <span class="muted">" (you)"</span> }
    </div>
    if toolmaker.is_host { <span class="badge">"Host"</span> }
    if toolmaker.is_apprentice { <span class="badge">"Apprentice"</span> }
    children()
  </li>
}

view Invitation(code: Text) {
  <div class="row invitation">
    <p><small class="muted">"Invitation code"</small><code>{code}</code></p>
    <button class="end" on.click={await copy_link(code)}>
      <Icon name={icons.link}/>
      "Copy link"
    </button>
  </div>
}

fn copy_link(code: Text) {
  if await Clipboard.write("{window.origin}/join/{code}") {
    toasts.show("The invitation link is ready to paste.", kind: :success)
  } else {
    toasts.show("The link couldn't be copied. Send your friends the code instead.", kind: :warning)
  }
}
