D south 2026-06-01T00:00 360 15 -20 -75 -130 *792901f2
D south 2026-06-02T00:00 360 -155 -168 -180 -191 *61b11b36
D south 2026-06-03T00:00 360 -200 208 -215 -221 *95f7a71e
D south 2026-06-04T00:00 360 -226 -80 30 47 *75433a4b
D south 2026-06-05T00:00 360 40 ERR 25 18 *7548244e
G south 2026-06-01T00:00 inlet c4590 o600 c570 *ce08972f
G south 2026-06-05T00:00 inlet c14
