# coldcutoff
Tunes how long items must sit idle before moving to slower storage, saving as much space as a limit on costly recalls allows.
