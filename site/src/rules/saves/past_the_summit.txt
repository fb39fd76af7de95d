Year 2: 14 plants, 14 in flower, 0 asleep, fc09a27b
Year 3: 30 plants, 30 in flower, 12 asleep, 2fbebbb5
Year 4: 45 plants, 44 in flower, 66 asleep, 9b4fbd8c
Year 5: 72 plants, 50 in flower, 98 asleep, 4db8fb05
Year 6: 96 plants, 52 in flower, 164 asleep, dc8248e7
Year 7: 119 plants, 46 in flower, 220 asleep, 555ea7da
Year 8: 140 plants, 44 in flower, 267 asleep, 4bd2bed6
Year 9: 147 plants, 28 in flower, 298 asleep, b990e3bb
Year 10: 163 plants, 32 in flower, 252 asleep, 2158df88
Year 11: 180 plants, 32 in flower, 196 asleep, 1fabfdba
Year 12: 186 plants, 22 in flower, 167 asleep, 1514a7b6
Year 13: 193 plants, 7 in flower, 169 asleep, e3e6bd18
Year 14: 199 plants, 13 in flower, 136 asleep, 732c56d4
Year 15: 212 plants, 22 in flower, 78 asleep, 43218882
Year 16: 219 plants, 17 in flower, 76 asleep, 49d5a623
Year 17: 229 plants, 18 in flower, 72 asleep, 50878b32
Year 18: 243 plants, 19 in flower, 100 asleep, 78226825
Year 19: 258 plants, 28 in flower, 99 asleep, e1af225b
Year 20: 275 plants, 35 in flower, 93 asleep, 16313098
Year 21: 307 plants, 58 in flower, 93 asleep, 3b816aa9
Year 22: 338 plants, 75 in flower, 154 asleep, 3fb6f5b0
Year 23: 381 plants, 101 in flower, 204 asleep, 30854f66
Year 24: 426 plants, 111 in flower, 303 asleep, 856de196
Year 25: 469 plants, 123 in flower, 375 asleep, ea43ceee
Year 26: 514 plants, 125 in flower, 482 asleep, 9da2a077
Year 27: 567 plants, 133 in flower, 486 asleep, 87bbde0f
Year 28: 604 plants, 135 in flower, 541 asleep, 6fa215b0
Year 29: 654 plants, 130 in flower, 528 asleep, 5ddbe531
Year 30: 706 plants, 135 in flower, 480 asleep, 3525dec6
