import widgets/dialog
import widgets/toasts
import ./board { Board }
import ./caption { Caption }
import ./forecast { Forecast, ForecastSwitch }
import ./pouch { Pouch }
import ./scales { Scales }
import ./status { Status }

view Page() {
  <main class="dark">
    <header><h1>"Call the One Shower"</h1><ForecastSwitch/></header>
    <section class="desert"><Board/><Caption/></section>
    <aside>
      <Status/>
      <Pouch/>
      <Forecast/>
      <Scales/>
    </aside>
    <dialog.ConfirmDialog/>
    <toasts.ToastList/>
  </main>
}
