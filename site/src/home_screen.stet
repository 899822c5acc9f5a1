// The first screen has your workshops, and a form to open another.
import ../../src/workshops { Listed }
import ./layout { Field, Shell }

view HomeScreen() at "/" in Shell {
  live mine = await Server.workshops.mine()

  <main class="flow">
    <h1>"Your workshops"</h1>
    if @mine.is_empty() {
      <p class="empty">"You aren't in a workshop yet. Open one, and invite your friends."</p>
    } else {
      <ul class="workshop-cards">
        for listed in @mine { <WorkshopCard listed={listed}/> }
      </ul>
    }
    <OpenForm/>
  </main>
}

view WorkshopCard(listed: Listed) {
  <li class="card workshop-card">
    <h3>{listed.name}</h3>
    <p class="muted">{listed.members.join(", ")}</p>
  </li>
}

view OpenForm() {
  <form
    class="card"
    on.submit={
      _ = await Server.workshops.open(form)
      form.reset()
    }
  >
    <h2>"Open a workshop"</h2>
    <Field
      label="Workshop name"
      name="name"
      placeholder="Friday Forge"
      required
      autocomplete="off"
    />
    <button class="primary">"Open workshop"</button>
  </form>
}
