// Where an invitation link leads.
import router
import ../../src/membership
import ./layout { Shell }
import ./initials { Initials }

view JoinScreen(code: Text) at "/join/{code}" in Shell {
  live invitation = await Server.membership.invitation(code)

  <title>"Join {@invitation.workshop_name}"</title>
  <main class="flow narrow">
    <div class="card stack">
      <hgroup>
        <h1>{@invitation.workshop_name}</h1>
        <p>"You're invited to {@invitation.host}'s workshop."</p>
      </hgroup>
      <ul class="list">
        for i, name in @invitation.members key i {
          <li><Initials label={name}/><div>{name}</div></li>
        }
      </ul>
      <button
        class="primary"
        on.click={
          id = await Server.membership.join(code)
          router.replace("/workshops/{id}")
        }
      >
        if @invitation.is_member { "Go to the workshop" } else { "Join workshop" }
      </button>
    </div>
  </main>
}
