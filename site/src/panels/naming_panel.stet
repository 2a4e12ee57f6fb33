// What's beside the diagram while the trainee names the fault.
import ../circuit/faults { Fault, Kind }
import ../state/game

pub view NamingPanel(edit kind: Kind, edit choice: Fault?) {
  fn choose_kind(chosen: Kind) {
    @kind = chosen
    if @choice?.kind() != chosen { @choice = none }
  }

  <hgroup>
    <p class="eyebrow">"You get one answer"</p>
    <h2>"Name the fault"</h2>
    <p>"Say what kind it is, and then click its place on the diagram."</p>
  </hgroup>
  <div class="segmented" role="group" aria-label="Kind of fault">
    for option in Kind.all.filter(one => game.course.teaches(one)) {
      <button
        aria-pressed={option == @kind}
        autofocus={option == @kind}
        on.click={choose_kind(option)}
      >
        {option.label}
      </button>
    }
  </div>
  <select
    aria-label="Fault"
    value={@choice?.label() else ""}
    on.change={@choice = faults.all().first_where(fault => fault.label() == value)}
  >
    <option value="">"Or choose from a list…"</option>
    for label in faults.of_kind(@kind).map(fault => fault.label()).sorted() {
      <option value={label}>{label}</option>
    }
  </select>
  <div class="row">
    <button
      class="primary"
      disabled={@choice is none}
      on.click={if @choice is some(fault) { game.play(:accuse(fault)) }}
    >
      "That's my answer"
    </button>
    <button on.click={game.stop_naming()}>"Keep testing"</button>
  </div>
  <div><button class="link" on.click={game.play(:give_up)}>"Give up, and show me"</button></div>
}
