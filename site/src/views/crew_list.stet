// The crew, with how each trainee is going, and the ways to change who's in it.
import fields
import extra/data_table
import widgets/dialog
import ../rules/crew { Refusal, Trainee }
import ../rules/learner { Standing }
import ../rules/skills { Skill }
import ../session
import ./noticeboard { StandingLabel }

data Row { id: Int, name: Text, shift: Int, standings: List<Standing> }
Row is fields.Fields

fn row_for(trainee: Trainee) -> Row {
  Row {
    id: trainee.id,
    name: trainee.name,
    shift: trainee.drill.shift.number,
    standings: Skill.all.map(skill => trainee.drill.learner.standing(skill)),
  }
}

pub view CrewList(on.close) {
  var is_adding = false
  var refusal: Refusal? = none

  live columns = [
    data_table.column("name", "Name", sortable: false, cell_class: "wrap"),
    data_table.column("shift", "Shift", sortable: false),
  ] + Skill.all.map(skill => data_table.column(skill.name, skill.title, has_data: false))
  live table = data_table.table(session.trainees.map(row_for), row => "{row.id}", @columns)

  fn choose(id: Int) {
    session.choose(id)
    on.close()
  }

  fn add(typed: Str) {
    session.add_trainee(typed) catch refused {
      @refusal = refused
      return
    }

    on.close()
  }

  <dialog.Dialog class="crew" aria-labelledby="crew-title" on.close={on.close()}>
    <h2 id="crew-title" tabindex="-1" autofocus>"The crew"</h2>
    <p>"Choose a name to put that trainee at the till."</p>
    <data_table.Table table={@table} label="Trainees" class="in-pane">
      view cell(row, field) {
        match field {
          "name" => <Name row={row} on.choose={choose(row.id)}/>
          "shift" => <span class="shift">"{row.shift}"</span>
          else => if Skill.from_name(field) is some(skill) {
            <StandingLabel standing={row.standings[Int(skill)]}/>
          }
        }
      }
    </data_table.Table>
    <footer>
      <button on.click={(@is_adding, @refusal) = (true, none)}>"New trainee…"</button>
      <button class="go" on.click={on.close()}>"Back to the till"</button>
    </footer>
    if @is_adding {
      <NameForm
        title="New trainee"
        accept="Add"
        refusal={@refusal}
        on.name={add(value)}
        on.close={@is_adding = false}
      />
    }
  </dialog.Dialog>
}

view Name(row: Row, on.choose) {
  is_at_the_till = row.id == session.trainee.id

  <button class="link name" aria-current={is_at_the_till} on.click={on.choose()}>{row.name}</button>
  if is_at_the_till { <small class="here">"At the till"</small> }
}

view NameForm(title: Str, accept: Str, refusal: Refusal?, on.name: Text, on.close) {
  var typed = ""

  <dialog.Dialog class="naming" aria-labelledby="naming-title" on.close={on.close()}>
    <form on.submit={on.name(@typed)}>
      <h2 id="naming-title">{title}</h2>
      <label>"Name" <input autofocus autocomplete="off" value={edit @typed}/></label>
      if refusal is some(refused) { <p class="alert danger" role="alert">{refused.reason}</p> }
      <footer>
        <button type="button" on.click={on.close()}>"Cancel"</button>
        <button class="go">{accept}</button>
      </footer>
    </form>
  </dialog.Dialog>
}
