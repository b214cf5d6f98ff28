import widgets/dialog
import widgets/toasts
import ./board { Board }
import ./pouch { Pouch }
import ./scales { CallButton }
import ./status { Status }

view Page() {
  <main class="dark">
    <header><h1>"Call the One Shower"</h1></header>
    <section class="desert"><Board/></section>
    <aside>
      <Status/>
      <Pouch/>
      <CallButton/>
    </aside>
    <dialog.ConfirmDialog/>
    <toasts.ToastList/>
  </main>
}
