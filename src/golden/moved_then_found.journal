{"stamp":{"at":"2099-01-01T06:00:00Z","boot":"other","uptime_micros":0},"request":{"station":"shinagawa","action":{"register":"depot"},"parcels":[]}} 08d05066
{"stamp":{"at":"2099-01-01T06:00:00Z","boot":"other","uptime_micros":0},"request":{"station":"van-1","action":{"register":"van"},"parcels":[]}} 55594f16
{"stamp":{"at":"2099-01-01T06:00:00Z","boot":"other","uptime_micros":0},"request":{"station":"ota","action":{"register":"depot"},"parcels":[]}} 916721a2
{"stamp":{"at":"2099-01-01T06:00:00Z","boot":"other","uptime_micros":0},"request":{"station":"shinagawa","action":{"intake":[30,"cold"]},"parcels":["P1"]}} e344404e
{"stamp":{"at":"2099-01-01T06:01:00Z","boot":"other","uptime_micros":60000000},"request":{"station":"shinagawa","action":{"offer":["C7","van-1"]},"parcels":["P1"]}} f2df2abc
{"stamp":{"at":"2099-01-01T06:02:00Z","boot":"other","uptime_micros":120000000},"request":{"station":"van-1","action":{"decline_as":[1,"missing"]},"parcels":["P1"]}} da8d4b71
{"stamp":{"at":"2099-01-01T10:00:00Z","boot":"other","uptime_micros":14400000000},"request":{"station":"shinagawa","action":{"move":"warm"},"parcels":["P1"]}} 1e408732
{"stamp":{"at":"2099-01-01T10:01:00Z","boot":"other","uptime_micros":14460000000},"request":{"station":"shinagawa","action":{"find_in":"warm"},"parcels":["P1"]}} 766e263d
{"stamp":{"at":"2099-01-01T10:02:00Z","boot":"other","uptime_micros":14520000000},"request":{"station":"lab","action":{"register":"inspection"},"parcels":[]}} 97b02b6c
