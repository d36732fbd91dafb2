D home 2026-06-01T00:00 1440 30 -160 -180 -200 20 *826f65c7
G home 2026-06-01T00:00 inlet c5760 o1440 *c0cf866a
D river 2026-06-01T00:00 1440 30 -160 ? -200 20 *08f068ac
