   9.0 s      standby cue 0, curtain to 100
  12.0 s  clappers
  14.0 s  clappers
  14.1 s      GO      cue 0, curtain to 100
  20.0 s  line 1
  30.0 s      standby cue 1, great lift to -2400
  35.0 s  line 2
  35.1 s      GO      cue 1, great lift to -2400
  50.0 s  line 3
  52.3 s      standby cue 3, revolve to 120
  55.0 s  line 9, skipping ahead
  55.1 s      standby cue 2, great lift to 0
  55.1 s      skip    cue 3, revolve to 120: a later cue replaces it
  55.1 s      skip    cue 4, suppon to -2400: no scene needs it
  55.1 s      standby cue 5, revolve to 240
  57.1 s      GO      cue 2, great lift to 0
  60.0 s      standby cue 6, great lift to 1200
  61.9 s      GO      cue 5, revolve to 240
  65.0 s  the great lift slips
  65.1 s      STOP    revolve
  69.0 s  the crew winds it back
  69.2 s      RESUME  cue 5, revolve to 240
  73.0 s  line 10
  78.0 s      GO      cue 6, great lift to 1200
  88.0 s  line 11
 100.3 s      standby cue 7, curtain to 0
 103.0 s  line 12
 106.0 s  clappers
 106.1 s      GO      cue 7, curtain to 0
 112.0 s  end of the show
