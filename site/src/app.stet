import ./rink { Rink }

view Page() {
  <main class="game dark">
    <div class="stage"><Rink/></div>
  </main>
}
