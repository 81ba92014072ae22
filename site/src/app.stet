import widgets/dialog
import ./views/bar { Bar }
import ./views/floor { Floor }
import ./views/remains { Remains }
import ./views/scene { Scene }
import ./views/tablet { Tablet }

view Page() {
  <div class="light">
    <Bar/>
    <main class="mound">
      <Scene/>
      <Tablet/>
      <Floor/>
      <Remains/>
    </main>
    <dialog.ConfirmDialog/>
  </div>
}
