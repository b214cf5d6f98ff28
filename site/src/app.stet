import widgets/toasts
import ./board { Board }
import ./pouch { Pouch }
import ./session

view Page() {
  <main class="dark">
    <header><h1>"Call the One Shower"</h1></header>
    <section class="desert"><Board/></section>
    <aside>
      <h2 class="headline">"{session.name_of(session.current.turn)}’s turn"</h2>
      <Pouch/>
    </aside>
    <toasts.ToastList/>
  </main>
}
