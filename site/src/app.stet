import ./game
import ./legend { Legend }
import ./outlook { Outlook }
import ./population { Population }
import ./stage { Stage }
import ./tray { Tray }
import ./words

view Page() {
  <main class="dark">
    <Stage/>
    <div class="panel">
      <h1>"Six Sided Frost Town"</h1>
      <Population sprites={game.sprites}/>
      <p class="report" role="status">{words.turn_report(game.town)}</p>
      <Tray/>
      <Outlook/>
      <Legend/>
    </div>
  </main>
}
