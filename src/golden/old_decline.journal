{"stamp":{"at":"2099-01-01T06:00:00Z","boot":"other","uptime_micros":0},"request":{"station":"shinagawa","action":{"register":"depot"},"parcels":[]}} 08d05066
{"stamp":{"at":"2099-01-01T06:00:00Z","boot":"other","uptime_micros":0},"request":{"station":"ota","action":{"register":"depot"},"parcels":[]}} 426e63ba
{"stamp":{"at":"2099-01-01T06:00:00Z","boot":"other","uptime_micros":0},"request":{"station":"van-1","action":{"register":"van"},"parcels":[]}} 08fcedaa
{"stamp":{"at":"2099-01-01T06:00:00Z","boot":"other","uptime_micros":0},"request":{"station":"lab","action":{"register":"inspection"},"parcels":[]}} 288452c1
{"stamp":{"at":"2099-01-01T06:00:00Z","boot":"other","uptime_micros":0},"request":{"station":"shinagawa","action":{"intake":[30,"cold"]},"parcels":["P1","P2"]}} ecf5db23
{"stamp":{"at":"2099-01-01T06:01:00Z","boot":"other","uptime_micros":60000000},"request":{"station":"shinagawa","action":{"offer":["C6","van-1"]},"parcels":["P2"]}} 3e27454c
{"stamp":{"at":"2099-01-01T06:02:00Z","boot":"other","uptime_micros":120000000},"request":{"station":"van-1","action":{"decline":[1,"damaged"]},"parcels":["P2"]}} 7bbadde7
{"stamp":{"at":"2099-01-01T06:03:00Z","boot":"other","uptime_micros":180000000},"request":{"station":"shinagawa","action":{"offer":["C7","van-1"]},"parcels":["P1","P2"]}} 482c429e
