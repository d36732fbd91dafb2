east tillering 2026-06-01T00:00 2026-06-05T00:00 -150 2d
east flowering 2026-06-05T00:00 2026-06-06T00:00 0 6h
north tillering 2026-06-01T00:00 2026-06-04T00:00 -150 2d
north flowering 2026-06-04T00:00 2026-06-06T00:00 0 6h
west tillering 2026-06-01T00:00 2026-06-05T06:00 -150 2d
west flowering 2026-06-05T06:00 2026-06-06T00:00 0 6h
