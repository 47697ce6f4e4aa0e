{"stamp":{"at":"2099-01-01T06:00:00Z","boot":"other","uptime_micros":0},"request":{"station":"shinagawa","action":{"register":"depot"},"parcels":[]}} 08d05066
{"stamp":{"at":"2099-01-01T06:00:00Z","boot":"other","uptime_micros":0},"request":{"station":"van-1","action":{"register":"van"},"parcels":[]}} 55594f16
{"stamp":{"at":"2099-01-01T06:00:00Z","boot":"other","uptime_micros":0},"request":{"station":"shinagawa","action":{"intake":[30,"cold"]},"parcels":["P1"]}} d5df8621
{"stamp":{"at":"2099-01-01T06:00:00Z","boot":"other","uptime_micros":0},"request":{"station":"shinagawa","action":{"intake":[30,"warm"]},"parcels":["P2"]}} df29bc93
{"stamp":{"at":"2099-01-01T06:05:00Z","boot":"other","uptime_micros":300000000},"request":{"station":"shinagawa","action":{"move":"cold"},"parcels":["P2"]}} 7755f5fc
{"stamp":{"at":"2099-01-01T06:20:00Z","boot":"other","uptime_micros":1200000000},"request":{"station":"lab","action":{"register":"inspection"},"parcels":[]}} 5274cae3
