{"stamp":{"at":"2099-01-01T06:00:00Z","boot":"other","uptime_micros":0},"request":{"station":"shinagawa","action":{"register":"depot"},"parcels":[]}} 08d05066
{"stamp":{"at":"2099-01-01T06:00:00Z","boot":"other","uptime_micros":0},"request":{"station":"van-1","action":{"register":"van"},"parcels":[]}} 55594f16
{"stamp":{"at":"2099-01-01T06:00:00Z","boot":"other","uptime_micros":0},"request":{"station":"ota","action":{"register":"depot"},"parcels":[]}} 916721a2
{"stamp":{"at":"2099-01-01T06:00:00Z","boot":"other","uptime_micros":0},"request":{"station":"shinagawa","action":{"intake":[30,"cold"]},"parcels":["P1"]}} e344404e
{"stamp":{"at":"2099-01-01T06:00:00Z","boot":"other","uptime_micros":0},"request":{"station":"shinagawa","action":{"intake":[20,"cold"]},"parcels":["P2"]}} 2b07e37e
{"stamp":{"at":"2099-01-01T06:00:00Z","boot":"other","uptime_micros":0},"request":{"station":"shinagawa","action":{"intake":[22,"warm"]},"parcels":["P3"]}} 184ac7f4
{"stamp":{"at":"2099-01-01T06:00:00Z","boot":"other","uptime_micros":0},"request":{"station":"shinagawa","action":{"intake":[5,"cold"]},"parcels":["P4"]}} 5d48d3ae
{"stamp":{"at":"2099-01-01T06:04:00Z","boot":"other","uptime_micros":0},"request":{"station":"shinagawa","action":{"move":"cold"},"parcels":["P3"]}} 58a7811d
