import ./session
import ./views/counter { Counter }

view Page() {
  <div class="roadhouse light">
    <header><h1>"Counting Back the Change"</h1></header>
    <main><Counter shift={session.shift}/></main>
  </div>
}
