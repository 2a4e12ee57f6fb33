// How to use the bench, and how a mechanic goes after each kind of fault.
import widgets/shortcuts
import ../state/keys

pub view FieldGuide() {
  <div class="guide">
    <Topic title="Taking a reading">
      "The meter reads when the red probe touches a brass point. After you change anything else, "
      "press Read. To move the black probe, drag it or right-click a point. Or pick it up, by its "
      "handle or on the meter, and click a point."
    </Topic>
    <Topic title="What counts as a check">
      "Each new meter reading is one, and so is each new way of blowing the fuse. A look at the "
      "lamps counts only if it tells you something. Readings within half a volt or one ohm of each "
      "other are taken to be the same."
    </Topic>
    <Topic title="Par">
      "Par is the most checks that it takes to prove a fault with this complaint, if you follow the "
      "coach's suggestions from the start. Find and prove the fault, and the replay says whether you "
      "were under, on or over par."
    </Topic>
    <Topic title="A dead bulb: look for a break">
      "Leave the power on, with black on Battery −. You'll read about 12 V all the way up to the "
      "break, and almost nothing after it. Start in the middle, and each reading halves the search."
    </Topic>
    <Topic title="Dim bulbs: look for a corroded ground">
      "Current comes home through the white wires and the frame. With the lamps on, a good ground "
      "reads almost zero. Follow it back toward the battery, and see where the volts vanish."
    </Topic>
    <Topic title="A blown fuse: look for a short">
      "Turn every switch off, and read ohms from each wire to the frame. A turn bulb is 6 Ω and a "
      "tail bulb is 24 Ω, but a short is close to nothing. Unplug a lamp to see if it takes the "
      "short with it."
    </Topic>
    <Topic title="Advanced: try the other switches">
      "The customer tried only one. Turn the others on too, and watch the lamps. If their bulbs "
      "suffer as well, look at what they all share: the battery's cables, the switch feed or the "
      "ground. If they don't, stay on the first bulb's own wire."
    </Topic>
    <Topic title="Advanced: measure a drop with the lamps on">
      "A corroded feed dims a bulb, as a corroded ground does. With its lamp unplugged, a wire reads "
      "12.6 V right through corrosion, so keep the bulb lit. If the bulb's contact has about 12 V, "
      "look at the ground. If it's low, put a probe on each side of a part of the feed: a sound one "
      "drops almost nothing, and a corroded one drops several volts."
    </Topic>
    <Topic title="Advanced: a bulb that should be off">
      "If it's bright, look for two wires touching. Try one switch at a time, since with all of them "
      "on the lamps look right. Then switch off, unplug both lamps, and read ohms between the two "
      "wires at the junction. Close to nothing means the harness, and OL means a lamp's pigtails. "
      "If the bulb is only dim, suspect a bad ground."
    </Topic>
    <div>
      <h3>"Keys"</h3>
      <shortcuts.Sheet commands={keys.commands}/>
    </div>
  </div>
}

view Topic(title: Str, children: view()) {
  <div><h3>{title}</h3><p>children()</p></div>
}
