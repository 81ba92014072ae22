import ./views/bar { Bar }
import ./views/tablet { Tablet }

view Page() {
  <div class="light">
    <Bar/>
    <main class="mound">
      <Tablet/>
    </main>
  </div>
}
