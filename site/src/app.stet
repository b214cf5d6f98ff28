import widgets/dialog
import widgets/toasts
import ./board { Board }
import ./caption { Caption }
import ./days { Days }
import ./forecast { Forecast, ForecastSwitch }
import ./pouch { Pouch }
import ./scales { Scales }
import ./shower
import ./status { Status }

view Page() {
  <main class="dark">
    <header><h1>"Call the One Shower"</h1><ForecastSwitch/></header>
    <section class="desert"><Board/><Caption/></section>
    <aside>
      if shower.is_on {
        <Days/>
      } else {
        <Status/>
        <Pouch/>
        <Forecast/>
        <Scales/>
      }
    </aside>
    <dialog.ConfirmDialog/>
    <toasts.ToastList/>
  </main>
}
