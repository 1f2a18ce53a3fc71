// The roadhouse's sign, who's at the till, how far through the shift she is, and her settings.
import icons { Icon }
import ../rules/drill { Drill }
import ../rules/shift { Shift, customers_a_shift }
import ../session
import ../settings

pub view TopBar(name: Str, drill: Drill, on.crew, on.help) {
  shift = drill.shift

  <header>
    <hgroup>
      <p>"Brolga Bore Roadhouse"</p>
      <h1>"Counting Back the Change"</h1>
    </hgroup>
    <div class="who">
      <button on.click={on.crew()}><Icon name={icons.users}/>"Crew"</button>
      <p class="name">{name}</p>
      if shift.is_test() { <p class="testing">"Till test"</p> }
    </div>
    <Progress shift={shift}/>
    <div class="tools">
      <WayOfCounting counts_aloud={drill.counts_aloud()} is_fixed={shift.is_unfinished_test()}/>
      <button
        class="icon"
        aria-label="Sound"
        data-tip="Sound"
        aria-pressed={settings.has_sound}
        on.click={settings.set_sound(not settings.has_sound)}
      >
        <Icon name={if settings.has_sound { icons.volume_2 } else { icons.volume_x }}/>
      </button>
      <button
        class="icon"
        aria-label="How to count back"
        data-tip="How to count back"
        on.click={on.help()}
      >
        <Icon name={icons.circle_question_mark}/>
      </button>
    </div>
  </header>
}

view WayOfCounting(counts_aloud: Bool, is_fixed: Bool) {
  <div class="ways" role="group" aria-label="Way of counting">
    <button
      disabled={is_fixed}
      aria-pressed={counts_aloud}
      on.click={session.set_counts_aloud(true)}
    >
      "Out loud"
    </button>
    <button
      disabled={is_fixed}
      aria-pressed={not counts_aloud}
      on.click={session.set_counts_aloud(false)}
    >
      "In my head"
    </button>
  </div>
}

view Progress(shift: Shift) {
  <div class="progress">
    <p>"Shift {shift.number}, customer {shift.customer_number()} of {customers_a_shift}"</p>
    <div class="pips" aria-hidden="true">
      for index in 0..customers_a_shift {
        was_right = if shift.till.served.get(index) is some(served) {
          shift.seems_right(served)
        } else {
          none
        }
        <span
          class.right={was_right == true}
          class.wrong={was_right == false}
          class.current={index + 1 == shift.customer_number()}
        ></span>
      }
    </div>
  </div>
}
