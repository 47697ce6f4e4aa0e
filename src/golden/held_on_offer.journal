{"stamp":{"at":"2099-01-01T06:00:00Z","boot":"other","uptime_micros":0},"request":{"station":"shinagawa","action":{"register":"depot"},"parcels":[]}} 08d05066
{"stamp":{"at":"2099-01-01T06:00:00Z","boot":"other","uptime_micros":0},"request":{"station":"van-1","action":{"register":"van"},"parcels":[]}} 55594f16
{"stamp":{"at":"2099-01-01T06:00:00Z","boot":"other","uptime_micros":0},"request":{"station":"shinagawa","action":{"intake":[30,"cold"]},"parcels":["P1","P2"]}} 87e57e2b
{"stamp":{"at":"2099-01-01T06:18:00Z","boot":"other","uptime_micros":1080000000},"request":{"station":"shinagawa","action":{"offer":["C7","van-1"]},"parcels":["P1","P2"]}} 42efee6e
{"stamp":{"at":"2099-01-01T06:19:00Z","boot":"other","uptime_micros":1140000000},"request":{"station":"van-1","action":{"decline_as":[1,"damaged"]},"parcels":["P1"]}} 18980053
{"stamp":{"at":"2099-01-01T06:20:00Z","boot":"other","uptime_micros":1200000000},"request":{"station":"lab","action":{"register":"inspection"},"parcels":[]}} 91a4b917
