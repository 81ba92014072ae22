import widgets/dialog
import ./views/bar { Bar }
import ./views/floor { Floor }
import ./views/scene { Scene }
import ./views/tablet { Tablet }

view Page() {
  <div class="light">
    <Bar/>
    <main class="mound">
      <Scene/>
      <Tablet/>
      <Floor/>
    </main>
    <dialog.ConfirmDialog/>
  </div>
}
