import ./session
import ./views/cash_up { CashUp }
import ./views/counter { Counter }

view Page() {
  <div class="roadhouse light">
    <header><h1>"Counting Back the Change"</h1></header>
    <main>
      if session.shift.stage() == :cashed_up {
        <CashUp shift={session.shift}/>
      } else {
        <Counter shift={session.shift}/>
      }
    </main>
  </div>
}
