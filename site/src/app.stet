import ./session
import ./views/cash_up { CashUp }
import ./views/counter { Counter }
import ./views/noticeboard { Noticeboard }
import ./views/scene { Scene }
import ./views/top_bar { TopBar }

view Page() {
  <div class="roadhouse light">
    <TopBar shift={session.shift}/>
    <main>
      if session.shift.stage() == :cashed_up {
        <CashUp shift={session.shift}/>
      } else {
        <Scene shift={session.shift}/>
        <Counter shift={session.shift}/>
      }
    </main>
    <Noticeboard shift={session.shift} learner={session.learner} results={session.results}/>
  </div>
}
