{"stamp":{"at":"2099-01-01T06:00:00Z","boot":"other","uptime_micros":0},"request":{"station":"shinagawa","action":{"register":"depot"},"parcels":[]}} 08d05066
{"stamp":{"at":"2099-01-01T06:00:00Z","boot":"other","uptime_micros":0},"request":{"station":"van-1","action":{"register":"van"},"parcels":[]}} 55594f16
{"stamp":{"at":"2099-01-01T06:00:00Z","boot":"other","uptime_micros":0},"request":{"station":"shinagawa","action":{"intake":[30,"cold"]},"parcels":["P1"]}} d5df8621
{"stamp":{"at":"2099-01-01T06:00:00Z","boot":"other","uptime_micros":0},"request":{"station":"van-1","action":{"intake":[30,"cold"]},"parcels":["P2"]}} b3128bef
{"stamp":{"at":"2099-01-01T06:14:00Z","boot":"other","uptime_micros":840000000},"request":{"station":"shinagawa","action":{"offer":["C7","van-1"]},"parcels":["P1"]}} 8ee10b58
{"stamp":{"at":"2099-01-01T06:15:00Z","boot":"other","uptime_micros":900000000},"request":{"station":"van-1","action":{"accept":[1,"cold"]},"parcels":["P1"]}} 985763b1
{"stamp":{"at":"2099-01-01T06:20:00Z","boot":"other","uptime_micros":1200000000},"request":{"station":"lab","action":{"register":"inspection"},"parcels":[]}} e308c55b
