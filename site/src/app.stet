import widgets/dialog
import widgets/toasts
import ./board { Board }
import ./caption { Caption }
import ./days { Days }
import ./forecast { Forecast, ForecastSwitch }
import ./guide { Guide }
import ./harvest { Harvest }
import ./keys
import ./new_game { NewGame }
import ./pouch { Pouch }
import ./scales { Scales }
import ./shower
import ./status { Status }

view Page() {
  var shows_guide = false
  var is_setting_up = false

  <main class="dark" on.keydown={keys.press(event)}>
    <header>
      <h1>"Call the One Shower"</h1>
      <ForecastSwitch/>
      <button on.click={@shows_guide = true}>"How to play"</button>
      <button on.click={@is_setting_up = true}>"New game"</button>
    </header>
    <section class="desert"><Board/><Caption/></section>
    <aside>
      if shower.is_on {
        <Days/>
        <Harvest/>
      } else {
        <Status/>
        <Pouch/>
        <Forecast/>
        <Scales/>
      }
    </aside>
    if @shows_guide { <Guide on.close={@shows_guide = false}/> }
    if @is_setting_up { <NewGame on.close={@is_setting_up = false}/> }
    <dialog.ConfirmDialog/>
    <toasts.ToastList/>
  </main>
}
