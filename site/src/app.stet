import widgets/dialog
import widgets/tooltips
import ./keys
import ./session
import ./views/cash_up { CashUp }
import ./views/counter { Counter }
import ./views/crew_list { CrewList }
import ./views/help { Help }
import ./views/noticeboard { Noticeboard }
import ./views/scene { Scene }
import ./views/top_bar { TopBar }

view Page() {
  var shows_crew = false
  var shows_help = false

  <div class="roadhouse light" on.keydown={keys.press(event)}>
    <TopBar
      name={session.trainee.name}
      drill={session.drill}
      on.crew={@shows_crew = true}
      on.help={@shows_help = true}
    />
    <main key={session.trainee.id}>
      if session.shift.stage() == :cashed_up {
        <CashUp drill={session.drill}/>
      } else {
        <Scene shift={session.shift} has_lost_progress={session.has_lost_progress}/>
        <Counter shift={session.shift} counts_aloud={session.drill.counts_aloud()}/>
      }
    </main>
    <Noticeboard drill={session.drill}/>
    if @shows_crew { <CrewList on.close={@shows_crew = false}/> }
    if @shows_help {
      <Help is_unfinished_test={session.shift.is_unfinished_test()} on.close={@shows_help = false}/>
    }
    <dialog.ConfirmDialog/>
    <tooltips.Tooltips/>
  </div>
}
