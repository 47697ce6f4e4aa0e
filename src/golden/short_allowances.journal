{"stamp":{"at":"2099-01-01T06:00:00Z","boot":"other","uptime_micros":0},"request":{"station":"shinagawa","action":{"register":"depot"},"parcels":[]}} 08d05066
{"stamp":{"at":"2099-01-01T06:00:00Z","boot":"other","uptime_micros":0},"request":{"station":"van-1","action":{"register":"van"},"parcels":[]}} 55594f16
{"stamp":{"at":"2099-01-01T06:00:00Z","boot":"other","uptime_micros":0},"request":{"station":"shinagawa","action":{"intake":[20,"cold"]},"parcels":["P1"]}} e9bf6529
{"stamp":{"at":"2099-01-01T06:00:00Z","boot":"other","uptime_micros":0},"request":{"station":"shinagawa","action":{"intake":[18,"cold"]},"parcels":["P2"]}} d594a694
{"stamp":{"at":"2099-01-01T06:20:00Z","boot":"other","uptime_micros":1200000000},"request":{"station":"lab","action":{"register":"inspection"},"parcels":[]}} 6c65bf54
