// The crew, with how each trainee is going, and the ways to change who's in it.
import fields
import extra/data_table
import widgets/dialog
import ../rules/crew { Refusal, Trainee }
import ../rules/learner { Standing }
import ../rules/skills { Skill }
import ../session
import ./noticeboard { StandingLabel }

data Row { id: Int, name: Text, shift: Int, standings: List<Standing>, is_ready: Bool }
Row is fields.Fields

fn row_for(trainee: Trainee) -> Row {
  Row {
    id: trainee.id,
    name: trainee.name,
    shift: trainee.drill.shift.number,
    standings: Skill.all.map(skill => trainee.drill.learner.standing(skill)),
    is_ready: trainee.drill.is_ready,
  }
}

type Naming = newcomer | renaming(Row)

pub view CrewList(on.close) {
  var naming: Naming? = none
  var refusal: Refusal? = none

  live columns = [
    data_table.column("name", "Name", sortable: false, cell_class: "wrap"),
    data_table.column("shift", "Shift", sortable: false),
  ]
    + Skill.all.map(skill => data_table.column(skill.name, skill.title, has_data: false))
    + [data_table.actions_column("Changes", width: 176)]
  live table = data_table.table(session.trainees.map(row_for), row => "{row.id}", @columns)

  fn choose(id: Int) {
    session.choose(id)
    on.close()
  }

  fn ask_for_name(naming: Naming) { (@naming, @refusal) = (naming, none) }

  fn give_name(naming: Naming, typed: Str) {
    {
      match naming {
        :newcomer => session.add_trainee(typed)
        :renaming(row) => session.rename(row.id, typed)
      }
    } catch refused {
      @refusal = refused
      return
    }

    @naming = none
    if naming is :newcomer { on.close() }
  }

  action remove(row: Row) {
    skip if running

    if await dialog.confirm(
      "Remove {row.name} from the crew?",
      detail: "All of this trainee’s progress will be lost.",
      accept: "Remove",
      is_destructive: true,
    ) {
      session.remove(row.id)
    }
  }

  <dialog.Dialog class="crew" aria-labelledby="crew-title" on.close={on.close()}>
    <h2 id="crew-title" tabindex="-1" autofocus>"The crew"</h2>
    <p>"Choose a name to put that trainee at the till."</p>
    <data_table.Table table={@table} label="Trainees" class="in-pane">
      view cell(row, field) {
        match field {
          "name" => <Name row={row} on.choose={choose(row.id)}/>
          "shift" => <span class="shift">"{row.shift}"</span>
          "actions" => <Changes
            row={row}
            on.rename={ask_for_name(:renaming(row))}
            on.remove={remove(row)}
          />
          else => if Skill.from_name(field) is some(skill) {
            <StandingLabel standing={row.standings[Int(skill)]}/>
          }
        }
      }
    </data_table.Table>
    <footer>
      <button on.click={ask_for_name(:newcomer)}>"New trainee…"</button>
      <button class="go" on.click={on.close()}>"Back to the till"</button>
    </footer>
    if @naming is some(naming) {
      <NameForm
        naming={naming}
        refusal={@refusal}
        on.name={give_name(naming, value)}
        on.close={@naming = none}
      />
    }
  </dialog.Dialog>
}

view Name(row: Row, on.choose) {
  is_at_the_till = row.id == session.trainee.id

  <button class="link name" aria-current={is_at_the_till} on.click={on.choose()}>{row.name}</button>
  if is_at_the_till { " " <small class="here">"(at the till)"</small> }
  <span class="readiness" class.ready={row.is_ready}>
    if row.is_ready { "Ready for the till" } else { "Still training" }
  </span>
}

view Changes(row: Row, on.rename, on.remove) {
  <div class="changes">
    <button class="small" aria-label="Rename {row.name}" on.click={on.rename()}>"Rename"</button>
    if row.id != session.trainee.id {
      <button class="small" aria-label="Remove {row.name}" on.click={on.remove()}>"Remove"</button>
    }
  </div>
}

view NameForm(naming: Naming, refusal: Refusal?, on.name: Text, on.close) {
  var typed = ""

  <dialog.Dialog class="naming" aria-labelledby="naming-title" on.close={on.close()}>
    <form on.submit={on.name(@typed)}>
      <h2 id="naming-title">
        if naming is :renaming(row) { "Rename {row.name}" } else { "New trainee" }
      </h2>
      <label>"Name" <input autofocus autocomplete="off" value={edit @typed}/></label>
      if refusal is some(refused) { <p class="alert danger" role="alert">{refused.reason}</p> }
      <footer>
        <button type="button" on.click={on.close()}>"Cancel"</button>
        <button class="go">
          if naming is :newcomer { "Add" } else { "Save" }
        </button>
      </footer>
    </form>
  </dialog.Dialog>
}
