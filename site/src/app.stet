import ./ui/archive
import ./ui/chart { Chart }

view Page() {
  <main class="dark">
    <h1>{archive.kept.title}</h1>
    <Chart/>
  </main>
}
