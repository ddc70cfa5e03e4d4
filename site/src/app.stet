import ./stage/figure { Figure }
import ./stage/theater { Theater }

view Page() {
  <main class="dark">
    <Theater now={Figure {}}/>
  </main>
}
