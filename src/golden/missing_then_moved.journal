{"stamp":{"at":"2099-01-01T06:00:00Z","boot":"other","uptime_micros":0},"request":{"station":"shinagawa","action":{"register":"depot"},"parcels":[]}} 08d05066
{"stamp":{"at":"2099-01-01T06:00:00Z","boot":"other","uptime_micros":0},"request":{"station":"van-1","action":{"register":"van"},"parcels":[]}} 55594f16
{"stamp":{"at":"2099-01-01T06:00:00Z","boot":"other","uptime_micros":0},"request":{"station":"ota","action":{"register":"depot"},"parcels":[]}} 916721a2
{"stamp":{"at":"2099-01-01T06:00:00Z","boot":"other","uptime_micros":0},"request":{"station":"shinagawa","action":{"intake":[30,"cold"]},"parcels":["P1"]}} e344404e
{"stamp":{"at":"2099-01-01T06:00:00Z","boot":"other","uptime_micros":0},"request":{"station":"shinagawa","action":{"intake":[300,"warm"]},"parcels":["P2"]}} 59df276e
{"stamp":{"at":"2099-01-01T06:00:00Z","boot":"other","uptime_micros":0},"request":{"station":"shinagawa","action":{"intake":[30,"cold"]},"parcels":["P3"]}} badf9f4f
{"stamp":{"at":"2099-01-01T06:01:00Z","boot":"other","uptime_micros":60000000},"request":{"station":"shinagawa","action":{"offer":["C7","van-1"]},"parcels":["P1","P2","P3"]}} dd1db6a7
{"stamp":{"at":"2099-01-01T06:02:00Z","boot":"other","uptime_micros":120000000},"request":{"station":"van-1","action":{"decline_as":[1,"missing"]},"parcels":["P1","P2","P3"]}} f7a6c0c2
{"stamp":{"at":"2099-01-01T06:10:00Z","boot":"other","uptime_micros":600000000},"request":{"station":"ota","action":{"find_in":"cold"},"parcels":["P3"]}} b0a3789a
{"stamp":{"at":"2099-01-01T10:00:00Z","boot":"other","uptime_micros":14400000000},"request":{"station":"shinagawa","action":{"move":"warm"},"parcels":["P1","P2","P3"]}} 1f4dd9fb
{"stamp":{"at":"2099-01-01T10:02:00Z","boot":"other","uptime_micros":14520000000},"request":{"station":"lab","action":{"register":"inspection"},"parcels":[]}} fbfed95d
