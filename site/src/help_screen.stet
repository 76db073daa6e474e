// The first screen that a customer sees.
import ./layout { Shell }

view HelpScreen() at "/" in Shell {
  <main class="flow">
    <h1>"What's your thermostat doing?"</h1>
    <p class="empty">"No guides have been published yet."</p>
  </main>
}
