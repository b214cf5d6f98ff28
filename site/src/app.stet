import ./board { Board }

view Page() {
  <main class="dark">
    <header><h1>"Call the One Shower"</h1></header>
    <section class="field"><Board/></section>
  </main>
}
