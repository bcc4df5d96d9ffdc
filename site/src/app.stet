// A board that keeps wind turbine blades in balanced sets of three on their way to the towers.
import icons { Icon }
import widgets/tooltips
import ./views/lanes { Lanes }

view Page() {
  <div class="shell">
    <header>
      <h1 class="brand"><Icon name={icons.fan}/>"Blade Set Board"</h1>
    </header>
    <main><Lanes/></main>
    <tooltips.Tooltips/>
  </div>
}
