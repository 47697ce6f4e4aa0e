{"stamp":{"at":"2099-01-01T06:00:00Z","boot":"other","uptime_micros":0},"request":{"station":"shinagawa","action":{"register":"depot"},"parcels":[]}} 08d05066
{"stamp":{"at":"2099-01-01T06:00:00Z","boot":"other","uptime_micros":0},"request":{"station":"ota","action":{"register":"depot"},"parcels":[]}} 426e63ba
{"stamp":{"at":"2099-01-01T06:00:00Z","boot":"other","uptime_micros":0},"request":{"station":"van-1","action":{"register":"van"},"parcels":[]}} 08fcedaa
{"stamp":{"at":"2099-01-01T06:00:00Z","boot":"other","uptime_micros":0},"request":{"station":"shinagawa","action":{"intake":[30,"cold"]},"parcels":["P1"]}} 3e93c612
{"stamp":{"at":"2099-01-01T06:00:00Z","boot":"other","uptime_micros":0},"request":{"station":"shinagawa","action":{"intake":[30,"warm"]},"parcels":["P2"]}} a0d0cff4
{"stamp":{"at":"2099-01-01T06:05:00Z","boot":"other","uptime_micros":300000000},"request":{"station":"ota","action":"report_found","parcels":["P1","P2"]}} e6051a84
{"stamp":{"at":"2099-01-01T06:20:00Z","boot":"other","uptime_micros":1200000000},"request":{"station":"lab","action":{"register":"inspection"},"parcels":[]}} 67240ccc
