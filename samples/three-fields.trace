D east 2026-06-01T00:00 360 50 38 24 9 -6 -31 -58 -84 ? -127 -146 -158 *04f30604
G east 2026-06-01T00:00 inlet c4320 *89d9e1a4
D north 2026-06-01T00:00 360 12 0 -35 -78 -120 -152 -170 -186 -199 -210 -221 -230 *0d9ad0cd
G north 2026-06-01T00:00 inlet c4320 *1a527c75
G north 2026-06-01T00:00 drain o400 c3920 *3531f5d1
D west 2026-06-01T00:00 360 20 4 -22 -60 -101 -139 -156 -171 -183 ? ? ? *e47fb7e3
G west 2026-06-01T00:00 inlet c3240 ?1080 *e1fcba37
D east 2026-06-04T00:00 360 -166 -20 45 51 43 34 26 17 *b0465d76
G east 2026-06-04T00:00 inlet c310 o425 c2145 *30b48c15
D north 2026-06-04T00:00 360 -238 -245 -251 -90 22 48 41 33 *70be9e8d
G north 2026-06-04T00:00 inlet c1020 o660 c1200 *dedefed9
G north 2026-06-04T00:00 drain c2880 *a0fc59b8
D west 2026-06-04T00:00 360 ? -160 -174 -187 -45 36 49 40 *eca0588b
G west 2026-06-04T00:00 inlet ?360 c1035 o540 c945 *19b89d44
