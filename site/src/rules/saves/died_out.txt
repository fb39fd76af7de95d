Year 2: 9 plants, 9 in flower, 0 asleep, a6ff313a
Year 3: 20 plants, 20 in flower, 25 asleep, c06f7a46
Year 4: 42 plants, 39 in flower, 40 asleep, d743b28d
Year 5: 69 plants, 57 in flower, 86 asleep, 2149e1e2
Year 6: 90 plants, 57 in flower, 162 asleep, 6ed994ed
Year 7: 113 plants, 47 in flower, 219 asleep, 8ccef7c3
Year 8: 136 plants, 50 in flower, 265 asleep, f3c75006
Year 9: 161 plants, 45 in flower, 306 asleep, b187bbf7
Year 10: 184 plants, 51 in flower, 284 asleep, 4b87c120
Year 11: 199 plants, 39 in flower, 276 asleep, b6a2fb5d
Year 12: 221 plants, 41 in flower, 237 asleep, edb49bff
Year 13: 227 plants, 17 in flower, 241 asleep, 2c2e47c1
Year 14: 227 plants, 0 in flower, 246 asleep, a773b1b2
Year 15: 227 plants, 0 in flower, 177 asleep, cf20a943
Year 16: 227 plants, 0 in flower, 134 asleep, df415f3d
Year 17: 227 plants, 0 in flower, 56 asleep, 0ebd39e1
Year 18: 227 plants, 0 in flower, 0 asleep, 5d3a894a
