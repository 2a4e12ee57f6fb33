import ../circuit/readings { Reading }
import ../wording

// One reading, as the notebook has it. The complaint is number 0.
pub view EntryLine(number: Int, reading: Reading) {
  <span class="entry">
    <span class="entry-number">{number}</span>
    <b class="outcome">{wording.reading_text(reading)}</b>
    <span class="method">
      if number == 0 { "The complaint" } else { {wording.method_text(reading.check.method)} }
    </span>
    <span class="setup">{wording.setup_text(reading.check.setup)}</span>
  </span>
}
