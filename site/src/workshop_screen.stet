// A workshop's screen.
import ../../src/workshops
import ./layout { Shell }
import ./toolmakers { Toolmakers }

view WorkshopScreen(id: Text) at "/workshops/{id}" in Shell {
  live workshop = await Server.workshops.details(id)

  <title>{@workshop.name}</title>
  <main class="flow">
    <h1>{@workshop.name}</h1>
    <Toolmakers workshop={@workshop}/>
  </main>
}
