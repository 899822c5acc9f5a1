// A workshop's screen.
import ../../src/bar_views
import ../../src/workshops
import ./bench { Bench }
import ./layout { Shell }
import ./toolmakers { Toolmakers }

view WorkshopScreen(id: Text) at "/workshops/{id}" in Shell {
  live workshop = await Server.workshops.details(id)
  live latest = await Server.bar_views.latest(id)

  <title>{@workshop.name}</title>
  <main class="flow">
    <h1>{@workshop.name}</h1>
    <Bench workshop={@workshop} latest={@latest}/>
    <Toolmakers workshop={@workshop}/>
  </main>
}
