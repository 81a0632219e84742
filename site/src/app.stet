import ./views/flip { FlipThrough }

view Page() {
  <div class="app">
    <header class="masthead"><h1>"The Mixed-Up Creature Book"</h1></header>
    <main><FlipThrough/></main>
  </div>
}
