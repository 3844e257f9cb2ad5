# A cell that machines housings and shafts for gearboxes.
pallets 40

station load
station mill
station lathe
station gauge
station bench
delay conveyor

product housing 10/h
  load      1m
  conveyor  2m
  mill      3m
  gauge     90s  -> 12% rework, 2% scrap, done
  rework at bench 6m -> mill

product shaft 12/h
  load      45s
  conveyor  2m
  lathe     3m
  keyway at mill 90s
  gauge     1m   -> 5% lathe, done
