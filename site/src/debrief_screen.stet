// The screen that follows a hunt. It reveals the fault, and replays the readings one at a time.
import icons { Icon }
import widgets/tabs
import ./diagram/replay { Replay }
import ./panels/suspect_board { SuspectBoard }
import ./panels/timeline { Timeline }
import ./panels/verdict_card { VerdictCard }
import ./rules/hunt { Ending }
import ./rules/jobs { Job }
import ./state/game

const time_on_each_step = 2s

table Whose | label: Str {
  trainee   | "Your checks"
  coach     | "The coach's"
}

pub view DebriefScreen(ending: Ending) {
  var whose = Whose.trainee
  var step = 0
  live coached = hunt.coached(Job {
    course: game.course,
    fault: ending.fault,
    arrival: game.current.notebook.complaint().check.setup,
  })

  live notebook = if @whose == :coach { @coached } else { game.current.notebook }

  action play_through(chosen: Whose) {
    restart if running

    (@whose, @step) = (chosen, 0)
    while @step + 1 < @notebook.entries.size {
      await sleep(time_on_each_step)
      @step += 1
    }
  }

  fn stop_at(number: Int) {
    play_through.stop()
    @step = number
  }

  task start { play_through(:trainee) }

  <div class="bench">
    <Replay entry={@notebook.entries[@step]} is_complaint={@step == 0} truth={ending.fault}/>
    <SuspectBoard
      notebook={@notebook}
      step={@step}
      truth={ending.fault}
      on.select={stop_at(value)}
    />
  </div>
  <aside class="clipboard">
    <VerdictCard ending={ending} notebook={game.current.notebook} coached={@coached}/>
    <tabs.Tabs
      id="replays"
      aria-label="Whose checks to replay"
      items={Whose.all}
      selected={@whose}
      on.select={play_through(value)}
    >
      view label(item) { {item.label} }
    </tabs.Tabs>
    <tabs.Panel id="replays">
      <Timeline notebook={@notebook} step={@step} on.select={stop_at(value)}/>
    </tabs.Panel>
    <button class="primary next" on.click={game.next_trailer()}>
      "Next trailer"
      <Icon name={icons.arrow_right}/>
    </button>
  </aside>
}
