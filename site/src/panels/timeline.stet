// The readings of a finished hunt, each with what it did to the list of suspects.
import ../rules/notebook { Entry, Notebook }
import ./entry_line { EntryLine }

pub view Timeline(notebook: Notebook, step: Int, on.select: Int) {
  <ol class="timeline">
    for number, entry in notebook.entries key number {
      <li>
        <button
          class="plain"
          aria-current={if number == step { "step" } else { "false" }}
          on.click={on.select(number)}
        >
          <EntryLine number={number} reading={entry.reading}/>
          <span class="effect">
            // There's a pip for each suspect that the complaint left, so they line up in columns.
            <span class="pips" aria-hidden="true">
              for i, fault in notebook.left_by_complaint() key i {
                <span class="pip {entry.fate_of(fault).name}"></span>
              }
            </span>
            <span class="change" class.narrowed={entry.has_narrowed()}>{change_text(entry)}</span>
          </span>
        </button>
      </li>
    }
  </ol>
}

fn change_text(entry: Entry) -> Text {
  left = entry.left.size
  if not entry.has_narrowed() { return "No help, still {left}" }
  "{left + entry.crossed_off.size} → {left.with_noun("suspect", "suspects")}"
}
