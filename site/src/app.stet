// The page: a microscope, with its controls on either side.
import widgets/toasts
import widgets/tooltips
import ./page/cooling { Cooling }
import ./page/examiner { Examiner, Pins }
import ./page/growth_order { GrowthOrder }
import ./page/guide { Guide }
import ./page/lab
import ./page/microscope { Microscope }
import ./page/mixer { Mixer }
import ./page/polarizer { Polarizer }
import ./page/progress { Progress }

task play { await lab.run() }

view Page() {
  <main class="dark">
    <header>
      <h1>"Granite " <em>"in Polarized Light"</em></h1>
      <p class="muted">"Early minerals take perfect shapes. Late ones fill the gaps."</p>
    </header>
    <Microscope caption={lab.words}>
      if lab.quiz.round is some(round) { <Pins round={round} lens={lab.lens}/> }
    </Microscope>
    <div class="panel making">
      <Mixer/>
      <Cooling/>
      if lab.census is some(census) {
        <section class="references">
          <GrowthOrder bars={lab.bars} tallies={lab.tallies}/>
          <Guide census={census}/>
        </section>
      }
    </div>
    <div class="panel reading">
      if lab.census is some(census) { <Progress census={census}/> }
      <Polarizer/>
      <Examiner quiz={lab.quiz}/>
    </div>
    <tooltips.Tooltips/>
    <toasts.ToastList/>
  </main>
}
