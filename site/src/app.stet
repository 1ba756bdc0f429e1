// The page: a microscope, with its controls on either side.
import widgets/tooltips
import ./page/cooling { Cooling }
import ./page/lab
import ./page/microscope { Microscope }
import ./page/polarizer { Polarizer }

task play { await lab.run() }

view Page() {
  <main class="dark">
    <header>
      <h1>"Granite " <em>"in Polarized Light"</em></h1>
      <p class="muted">"Early minerals take perfect shapes. Late ones fill the gaps."</p>
    </header>
    <Microscope/>
    <div class="panel making"><Cooling/></div>
    <div class="panel reading"><Polarizer/></div>
    <tooltips.Tooltips/>
  </main>
}
