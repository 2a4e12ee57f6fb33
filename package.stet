stet 56 sha384:658c0ceddce032c2ec93ad0d6c2df790ca35b82e3f3ce2910de0543e517042ed50e513aa28f6096ac7d51be6bb79e9c1

// The sites that the page may load from or send to. It checks each address against this as it runs (stet doc NEEDS, Pages).
limits site
  may connect to self

  // The page may ask a hunt only what `only_readings_tell` covers. In particular it can't learn the
  // fault by giving up, or by measuring, on a copy of the Hunt or of the Progress.
  only site/src/rules/progress may use site/src/rules/hunt.stet except site/src/rules/hunt.Hunt.lamps, site/src/rules/hunt.Hunt.ending, site/src/rules/hunt.Hunt.suggestion, site/src/rules/hunt.Hunt.steps_for, site/src/rules/hunt.coached
  only site/src/rules/progress may use site/src/rules/jobs.stet
  only site/src/state/game may use site/src/rules/progress.stet

ui site/
