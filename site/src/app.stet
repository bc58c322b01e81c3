import ./stage { Stage }

view Page() {
  <main class="dark">
    <Stage/>
    <div class="panel">
      <h1>"Six Sided Frost Town"</h1>
    </div>
  </main>
}
