// The first screen has your workshops, and forms to open or join another.
import router
import ../../src/membership
import ../../src/workshops { Listed }
import ./layout { Field, Shell }
import ./miniature { Miniature }

view HomeScreen() at "/" in Shell {
  live mine = await Server.workshops.mine()

  <main class="flow">
    <h1>"Your workshops"</h1>
    if @mine.is_empty() {
      <p class="empty">
        "You aren't in a workshop yet. Open one and invite your friends, or practice against an apprentice."
      </p>
    } else {
      <ul class="tiles">
        for listed in @mine { <WorkshopCard listed={listed}/> }
      </ul>
    }
    <div class="columns ways-in">
      <OpenForm/>
      <JoinForm/>
    </div>
  </main>
}

view WorkshopCard(listed: Listed) {
  <li class="card tile">
    <h3><a href="/workshops/{listed.id}">{listed.name}</a></h3>
    <Miniature colors={listed.colors}/>
    <p class="muted">{listed.members.join(", ")}</p>
    <p>
      match listed.torch_holder {
        some(_) if listed.is_your_turn => <span class="badge primary">"Your turn"</span>
        some(name) => <span class="badge holds-name">"{name} has the torch"</span>
        none => <span class="badge">"No bar in play"</span>
      }
    </p>
  </li>
}

view OpenForm() {
  <form
    class="card"
    on.submit={
      id = await Server.workshops.open(form)
      form.reset()
      router.push("/workshops/{id}")
    }
  >
    <h2>"Open a workshop"</h2>
    <Field
      label="Workshop name"
      name="name"
      placeholder="Friday Forge"
      required
      autocomplete="off"
    />
    <button class="primary">"Open workshop"</button>
  </form>
}

view JoinForm() {
  <form
    class="card"
    on.submit={
      id = await Server.membership.join(form)
      form.reset()
      router.push("/workshops/{id}")
    }
  >
    <h2>"Join your friends"</h2>
    <Field label="Invitation code" name="code" placeholder="K7QM-2X9D" required autocomplete="off"/>
    <button>"Join workshop"</button>
  </form>
}
