   9.0 s      standby cue 0, curtain to 100
  12.0 s  clappers
  14.0 s  clappers
  14.1 s      GO      cue 0, curtain to 100
  20.0 s  line 1
  30.0 s      standby cue 1, great lift to -2400
  35.0 s  line 2
  35.1 s      GO      cue 1, great lift to -2400
  50.0 s  line 3
  52.3 s      standby cue 3, revolve to 120
  55.0 s  line 9, skipping ahead
  55.1 s      standby cue 2, great lift to 0
  55.1 s      skip    cue 3, revolve to 120: a later cue replaces it
  55.1 s      skip    cue 4, suppon to -2400: no scene needs it
  55.1 s      standby cue 5, revolve to 240
  57.1 s      GO      cue 2, great lift to 0
  60.0 s      standby cue 6, great lift to 1200
  61.9 s      GO      cue 5, revolve to 240
  65.0 s  the great lift slips
  65.1 s      STOP    revolve
  69.0 s  the crew winds it back
  69.2 s      RESUME  cue 5, revolve to 240
  73.0 s  line 10
  78.0 s      GO      cue 6, great lift to 1200
  88.0 s  line 11
 100.3 s      standby cue 7, curtain to 0
 103.0 s  line 12
 106.0 s  clappers
 106.1 s      GO      cue 7, curtain to 0
 112.0 s  end of the show
 112.0 s  new take from line 4
 112.1 s      standby reset 8, great lift to 0
 112.1 s      standby reset 9, revolve to 0
 112.1 s      standby reset 10, great lift to -2400
 112.1 s      standby reset 11, curtain to 100
 114.1 s      GO      reset 8, great lift to 0
 114.1 s      GO      reset 11, curtain to 100
 116.5 s      GO      reset 9, revolve to 0
 128.5 s      GO      reset 10, great lift to -2400
 133.3 s      STAGE SET
 133.3 s      standby cue 2, great lift to 0
 133.3 s      standby cue 3, revolve to 120
 148.3 s  line 4
 151.3 s  clappers
 151.4 s      GO      cue 2, great lift to 0
 156.2 s      GO      cue 3, revolve to 120
 168.3 s  line 5
 168.3 s  new take from line 4
 168.4 s      standby reset 12, revolve to 0
 168.4 s      standby reset 13, great lift to -2400
 170.4 s      GO      reset 12, revolve to 0
 176.4 s      GO      reset 13, great lift to -2400
 181.2 s      STAGE SET
 181.2 s      standby cue 2, great lift to 0
 181.2 s      standby cue 3, revolve to 120
 196.2 s  line 4
 199.2 s  clappers
 199.3 s      GO      cue 2, great lift to 0
 204.1 s      GO      cue 3, revolve to 120
 216.2 s  line 5
