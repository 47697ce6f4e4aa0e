{"stamp":{"at":"2099-01-01T06:00:00Z","boot":"other","uptime_micros":0},"request":{"station":"shinagawa","action":{"register":"depot"},"parcels":[]}} 08d05066
{"stamp":{"at":"2099-01-01T06:00:00Z","boot":"other","uptime_micros":0},"request":{"station":"ota","action":{"register":"depot"},"parcels":[]}} 426e63ba
{"stamp":{"at":"2099-01-01T06:00:00Z","boot":"other","uptime_micros":0},"request":{"station":"van-1","action":{"register":"van"},"parcels":[]}} 08fcedaa
{"stamp":{"at":"2099-01-01T06:00:00Z","boot":"other","uptime_micros":0},"request":{"station":"lab","action":{"register":"inspection"},"parcels":[]}} 288452c1
{"stamp":{"at":"2099-01-01T06:00:00Z","boot":"other","uptime_micros":0},"request":{"station":"shinagawa","action":{"intake":[30,"warm"]},"parcels":["P1"]}} accdd881
{"stamp":{"at":"2099-01-01T06:00:00Z","boot":"other","uptime_micros":0},"request":{"station":"shinagawa","action":{"intake":[5,"warm"]},"parcels":["P2"]}} 6c10cbc9
{"stamp":{"at":"2099-01-01T06:00:00Z","boot":"other","uptime_micros":0},"request":{"station":"shinagawa","action":{"intake":[30,"cold"]},"parcels":["P3"]}} 4619ab5c
{"stamp":{"at":"2099-01-01T06:06:00Z","boot":"other","uptime_micros":360000000},"request":{"station":"shinagawa","action":{"offer":["C8","lab"]},"parcels":["P1","P2"]}} 218c5eef
{"stamp":{"at":"2099-01-01T06:08:00Z","boot":"other","uptime_micros":480000000},"request":{"station":"lab","action":{"accept":[1,"cold"]},"parcels":["P1","P2"]}} f267e8ea
{"stamp":{"at":"2099-01-01T06:09:00Z","boot":"other","uptime_micros":540000000},"request":{"station":"lab","action":{"offer":["C9","van-1"]},"parcels":["P1"]}} 78087898
