import widgets/dialog
import ./views/bar { Bar }
import ./views/floor { Floor }
import ./views/tablet { Tablet }

view Page() {
  <div class="light">
    <Bar/>
    <main class="mound">
      <Tablet/>
      <Floor/>
    </main>
    <dialog.ConfirmDialog/>
  </div>
}
