import ./ui/archive
import ./ui/chart { Chart }
import ./ui/controls { Controls }

view Page() {
  <main class="dark">
    <h1>{archive.kept.title}</h1>
    <Controls/>
    <Chart/>
  </main>
}
