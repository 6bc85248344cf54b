import ./ui/archive
import ./ui/chart { Chart }
import ./ui/controls { Controls }
import ./ui/stages { Stages }

view Page() {
  <main class="dark">
    <h1>{archive.kept.title}</h1>
    <Controls/>
    <Chart/>
    <Stages/>
  </main>
}
